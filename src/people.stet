// Works out who did each action, by joining anonymous visits to accounts.
import ./activity { Action }

// A visitor is known only by a device on which no account was ever seen.
pub type PersonId = account(Text) | visitor(Text)

pub data People {
  actions: Map<PersonId, List<Action>>,
  unassigned_rows: Int,  // These anonymous rows could belong to more than one person.
}

// A moment at which an account was seen on a device.
data SignIn { time: Moment, account: Text }

// The sign-ins are in order of time.
data Device { sign_ins: List<SignIn>, is_shared: Bool }

spec fn was_seen(actions: [Action], account: Str, device: Str) -> Bool {
  any action in actions { action.account == account and action.device == device }
}

// A signed-in row is its own account's. An anonymous one is either an account's that used its
// device, or the visitor's on a device that no account used.
pub spec fn may_own(person: PersonId, action: Action, actions: [Action]) -> Bool {
  match person {
    :account(account) => if action.account is some(signed_in) {
      signed_in == account
    } else {
      action.device is some(device) and was_seen(actions, account, device)
    }
    :visitor(device) => action.account is none
      and action.device == device
      and every other in actions { other.device != device or other.account is none }
  }
}

pub fn identify(take actions: List<Action>) -> People {
  claim every person, history in result.actions {
    history.size > 0 and every action in history {
      (old actions).has(action) and may_own(person, action, old actions)
    }
  }

  claim every action in old actions {
    if action.account is some(account) {
      result.actions.get(:account(account)) is some(history) and history.has(action)
    }
  }

  claim result.actions.values().sum(history => history.size) + result.unassigned_rows
    == (old actions).size

  devices = devices_with_accounts(actions)
  var people = People { actions: Map(), unassigned_rows: 0 }
  for index, action in take actions {
    invariant every done in (old actions)[..index] {
      if done.account is some(account) {
        people.actions.get(:account(account)) is some(history) and history.has(done)
      }
    }

    if owner(action, devices) is some(person) {
      people.actions.get_or_insert(person, []).push(action)
    } else {
      people.unassigned_rows += 1
    }
  }

  people
}

fn devices_with_accounts(actions: [Action]) -> Map<Text, Device> {
  claim every id, device in result {
    every sign_in in device.sign_ins { was_seen(actions, sign_in.account, id) }
  }

  claim every action in actions {
    if action.device is some(id) and action.account is not none { result.has(id) }
  }

  var sign_ins = Map<Text, List<SignIn>>()
  for index, action in actions {
    invariant every id, seen in sign_ins {
      every sign_in in seen { was_seen(actions, sign_in.account, id) }
    }

    invariant every done in actions[..index] {
      if done.device is some(id) and done.account is not none { sign_ins.has(id) }
    }

    if action.device is some(device) and action.account is some(account) {
      sign_ins.get_or_insert(device, []).push(SignIn { time: action.time, account })
    }
  }

  var devices = Map<Text, Device>()
  for id, seen in sign_ins {
    invariant every done, device in devices {
      every sign_in in device.sign_ins { was_seen(actions, sign_in.account, done) }
    }

    invariant every key, _ in sign_ins { _rest.has(key) or devices.has(key) }

    devices[id] = Device.new(seen)
  }

  devices
}

fn Device.new(seen: [SignIn]) -> Device {
  claim every sign_in in result.sign_ins { seen.has(sign_in) }

  var sign_ins = seen.sorted_by(sign_in => (sign_in.time, sign_in.account[..]))
  sign_ins.dedup()
  Device { sign_ins, is_shared: seen.any(sign_in => sign_in.account != seen[0].account) }
}

// A device only ever decides for an anonymous row, so it can't merge two accounts.
fn owner(action: Action, devices: Map<Text, Device>) -> PersonId? {
  if action.account is some(account) { return :account(account) }
  id = try action.device
  device = devices.get(id) else return :visitor(id)
  :account(try device.account_for_visit(action.time))
}

// Returns the next account that's seen on the device, or its only one.
fn Device.account_for_visit(self, time: Moment) -> Str? {
  if not @is_shared { return (try @sign_ins.first()).account }
  index = @sign_ins.partition_point(sign_in => sign_in.time < time)
  next = try @sign_ins.get(index)
  is_tied = @sign_ins.get(index + 1) is some(rival) and rival.time == next.time
  if is_tied { none } else { next.account }
}
