// Works out who did each action, by joining anonymous visits to accounts.
import ./activity { Action }

// A visitor is known only by a device on which no account was ever seen.
pub type PersonId = account(Text) | visitor(Text)

pub data People {
  actions: Map<PersonId, List<Action>>,
  unassigned_rows: Int,  // These anonymous rows could belong to more than one person.
}

// A moment at which an account was seen on a device.
data SignIn { time: Moment, account: Text }

type Device { sign_ins: List<SignIn>, is_shared: Bool }
  claim @sign_ins.size > 0
  claim @is_shared == any sign_in in @sign_ins { sign_in.account != @sign_ins[0].account }

  // The sign-ins are in order of time, with no repeats.
  claim every later, sign_in in @sign_ins {
    every earlier in 0..later {
      @sign_ins[earlier].time <= sign_in.time and @sign_ins[earlier] != sign_in
    }
  }

spec fn was_seen(actions: [Action], account: Str, device: Str) -> Bool {
  any action in actions { action.account == account and action.device == device }
}

spec fn is_only_account(actions: [Action], account: Str, device: Str) -> Bool {
  was_seen(actions, account, device) and every other in actions {
    if other.device == device and other.account is some(rival) { rival == account }
  }
}

// The account is seen on the device at `time` or later, and no other is from `time` until then.
spec fn is_next_account(actions: [Action], account: Str, device: Str, time: Moment) -> Bool {
  any next in actions {
    next.account == account
      and next.device == device
      and next.time >= time
      and every other in actions {
        if other.device == device
            and other.account is some(rival)
            and time <= other.time <= next.time {
          rival == account
        }
      }
  }
}

// A signed-in row is its own account's. An anonymous one goes to its device's only account or its
// next one, or to the visitor on a device that no account used.
pub spec fn owns(person: PersonId, action: Action, actions: [Action]) -> Bool {
  match person {
    :account(account) => if action.account is some(signed_in) {
      signed_in == account
    } else {
      action.device is some(device)
        and (is_only_account(actions, account, device)
          or is_next_account(actions, account, device, action.time))
    }
    :visitor(device) => action.account is none
      and action.device == device
      and every other in actions { other.device != device or other.account is none }
  }
}

pub spec fn has_owner(action: Action, actions: [Action]) -> Bool {
  any person: PersonId { owns(person, action, actions) }
}

// These are all the people who own any of the rows, each with exactly the rows that they own.
pub spec fn People.are_owners_of(self, rows: [Action]) -> Bool {
  (every person, history in @actions {
    history.size > 0 and history == rows.filter(row => owns(person, row, rows))
  })
    and (every row in rows {
      every person: PersonId {
        if owns(person, row, rows) { @actions.has(person) }
      }
    })
    and @unassigned_rows == rows.count(row => not has_owner(row, rows))
}

pub fn identify(take actions: List<Action>) -> People {
  claim result.are_owners_of(old actions)
  claim result.actions.values().sum(history => history.size) + result.unassigned_rows
    == (old actions).size

  spec rows = actions
  devices = devices_with_accounts(actions)
  var people = People { actions: Map(), unassigned_rows: 0 }
  for index, action in take actions {
    // Each person has just the rows so far that they own.
    invariant every person, history in people.actions {
      history.size > 0 and history == rows[..index].filter(row => owns(person, row, rows))
    }

    // No owner is missing.
    invariant every row in rows[..index] {
      every person: PersonId {
        if owns(person, row, rows) { people.actions.has(person) }
      }
    }

    // The other rows are all counted.
    invariant people.unassigned_rows == rows[..index].count(row => not has_owner(row, rows))

    if owner(action, devices, proof_only(rows)) is some(person) {
      people.actions.get_or_insert(person, []).push(action)
    } else {
      people.unassigned_rows += 1
    }
  }

  people
}

spec fn lists_sign_ins(sign_ins: [SignIn], id: Str, actions: [Action]) -> Bool {
  (every sign_in in sign_ins {
    any action in actions {
      action.device == id and action.account == sign_in.account and action.time == sign_in.time
    }
  })
    and every action in actions {
      if action.device == id and action.account is some(account) {
        any sign_in in sign_ins { sign_in.time == action.time and sign_in.account == account }
      }
    }
}

spec fn describes_devices(devices: Map<Text, Device>, actions: [Action]) -> Bool {
  (every id, device in devices { lists_sign_ins(device.sign_ins, id, actions) })
    and every action in actions {
      if action.device is some(id) and action.account is not none { devices.has(id) }
    }
}

fn devices_with_accounts(actions: [Action]) -> Map<Text, Device> {
  claim describes_devices(result, actions)

  var sign_ins = Map<Text, List<SignIn>>()
  for index, action in actions {
    invariant every id, seen in sign_ins {
      seen.size > 0 and lists_sign_ins(seen, id, actions[..index])
    }

    invariant every done in actions[..index] {
      if done.device is some(id) and done.account is not none { sign_ins.has(id) }
    }

    if action.device is some(device) and action.account is some(account) {
      sign_ins.get_or_insert(device, []).push(SignIn { time: action.time, account })
    }
  }

  var devices = Map<Text, Device>()
  for id, seen in sign_ins {
    invariant every done, device in devices { lists_sign_ins(device.sign_ins, done, actions) }

    devices[id] = Device.new(seen)
  }

  devices
}

fn Device.new(seen: [SignIn]) -> Device {
  proved require seen.size > 0
  claim every sign_in in result.sign_ins { seen.has(sign_in) }
  claim every sign_in in seen { result.sign_ins.has(sign_in) }

  var sign_ins = seen.sorted_by(sign_in => (sign_in.time, sign_in.account[..]))
  sign_ins.dedup()
  Device { sign_ins, is_shared: seen.any(sign_in => sign_in.account != seen[0].account) }
}

// A device only ever decides for an anonymous row, so it can't merge two accounts.
fn owner(action: Action, devices: Map<Text, Device>, rows: ProofOnly<List<Action>>) -> PersonId? {
  proved require describes_devices(devices, rows)
  claim every person: PersonId { (result == person) == owns(person, action, rows) }
  claim if result is some(person) { owns(person, action, rows) }

  if action.account is some(account) { return :account(account) }
  id = try action.device
  device = devices.get(id) else return :visitor(id)
  :account(try device.account_for_visit(action.time))
}

// Returns the next account that's seen on the device, or its only one.
fn Device.account_for_visit(self, time: Moment) -> Str? {
  claim every account: Text {
    (result == account)
      == ((every sign_in in @sign_ins { sign_in.account == account }) or any next in @sign_ins {
        next.account == account and next.time >= time and every other in @sign_ins {
          if time <= other.time <= next.time { other.account == account }
        }
      })
  }

  if not @is_shared { return (try @sign_ins.first()).account }
  index = @sign_ins.partition_point(sign_in => sign_in.time < time)
  next = try @sign_ins.get(index)
  is_tied = @sign_ins.get(index + 1) is some(rival) and rival.time == next.time
  if is_tied { none } else { next.account }
}
