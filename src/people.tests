import ./testing/helpers { hour }

fn visit(name: Str, hours: Int, device: Str) -> Action {
  Action { name, time: hour(hours), device }
}

fn signed_in(name: Str, hours: Int, device: Str, account: Str) -> Action {
  Action { ..visit(name, hours, device), account }
}

fn People.names_for(self, person: PersonId) -> Text {
  actions = @actions.get(person) else return "nobody"
  actions.map(action => action.name).join(" ")
}

test "visits on any of an account's devices join it, before signing in or after" {
  people = identify([
    visit("ad", 0, "phone"),
    visit("home", 1, "laptop"),
    signed_in("signup", 2, "laptop", "ann"),
    signed_in("login", 3, "phone", "ann"),
    visit("blog", 4, "phone"),
  ])
  expect people.actions.size == 1 and people.unassigned_rows == 0
  expect people.names_for(:account("ann")) == "ad home signup login blog"
}

test "a device with no account is a visitor, even if an account has the same ID" {
  people = identify([visit("home", 0, "7"), signed_in("signup", 1, "laptop", "7")])
  expect people.names_for(:visitor("7")) == "home"
  expect people.names_for(:account("7")) == "signup"
}

test "on a shared device, each visit goes to the next account" {
  people = identify([
    signed_in("signup", 3, "kiosk", "bob"),
    visit("home", 0, "kiosk"),
    signed_in("signup", 1, "kiosk", "ann"),
    visit("welcome", 1, "kiosk"),
    visit("pricing", 2, "kiosk"),
  ])
  expect people.actions.size == 2
  expect people.names_for(:account("ann")) == "home signup welcome"
  expect people.names_for(:account("bob")) == "signup pricing"
}

test "a visit that could be either account's is given to nobody" {
  people = identify([
    visit("before a tie", 0, "kiosk"),
    signed_in("signup", 1, "kiosk", "ann"),
    signed_in("signup", 1, "kiosk", "bob"),
    visit("after both", 2, "kiosk"),
  ])
  expect people.actions.size == 2 and people.unassigned_rows == 2
  expect people.names_for(:account(each("ann", "bob"))) == "signup"
}

test "an account doesn't tie with itself" {
  people = identify([
    visit("home", 0, "kiosk"),
    signed_in("signup", 1, "kiosk", "ann"),
    signed_in("welcome", 1, "kiosk", "ann"),
    signed_in("signup", 2, "kiosk", "bob"),
  ])
  expect people.names_for(:account("ann")) == "home signup welcome"
}

test "a row with no ID at all is given to nobody" {
  people = identify([Action { name: "backup", time: hour(0) }])
  expect people.actions.is_empty() and people.unassigned_rows == 1
}
