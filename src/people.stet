// Works out who did each action, by joining anonymous visits to accounts.
import ./activity { Action }

// A visitor is known only by a device on which no account was ever seen.
pub type PersonId = account(Text) | visitor(Text)

pub data People {
  actions: Map<PersonId, List<Action>>,
  unassigned_rows: Int,  // These anonymous rows could belong to more than one person.
}

// A moment at which an account was seen on a device.
data SignIn { time: Moment, account: Text }

// The sign-ins are in order of time.
data Device { sign_ins: List<SignIn>, is_shared: Bool }

pub fn identify(take actions: List<Action>) -> People {
  devices = devices_with_accounts(actions)
  var people = People { actions: Map(), unassigned_rows: 0 }
  for action in take actions {
    if owner(action, devices) is some(person) {
      people.actions.get_or_insert(person, []).push(action)
    } else {
      people.unassigned_rows += 1
    }
  }

  people
}

fn devices_with_accounts(actions: [Action]) -> Map<Text, Device> {
  var sign_ins = Map<Text, List<SignIn>>()
  for action in actions {
    if action.device is some(device) and action.account is some(account) {
      sign_ins.get_or_insert(device, []).push(SignIn { time: action.time, account })
    }
  }

  var devices = Map<Text, Device>()
  for id, seen in sign_ins { devices[id] = Device.new(seen) }
  devices
}

fn Device.new(seen: [SignIn]) -> Device {
  var sign_ins = seen.sorted_by(sign_in => (sign_in.time, sign_in.account[..]))
  sign_ins.dedup()
  Device { sign_ins, is_shared: seen.any(sign_in => sign_in.account != seen[0].account) }
}

// A device only ever decides for an anonymous row, so it can't merge two accounts.
fn owner(action: Action, devices: Map<Text, Device>) -> PersonId? {
  if action.account is some(account) { return :account(account) }
  id = try action.device
  device = devices.get(id) else return :visitor(id)
  :account(try device.account_for_visit(action.time))
}

// Returns the next account that's seen on the device, or its only one.
fn Device.account_for_visit(self, time: Moment) -> Str? {
  if not @is_shared { return (try @sign_ins.first()).account }
  index = @sign_ins.partition_point(sign_in => sign_in.time < time)
  next = try @sign_ins.get(index)
  is_tied = @sign_ins.get(index + 1) is some(rival) and rival.time == next.time
  if is_tied { none } else { next.account }
}
