// These tests break each rule in `State.rules` on purpose. The mutations never do, so nothing else
// would notice if a rule were weakened or removed.

import ../share/schedule { rotation }

const bosiet = Certificate { name: "BOSIET", course_days: 3 }

fn rigger(starts_on: Str) -> Worker {
  Worker { position: "Rigger", installation: "Cassia B", rotation: rotation(starts_on, [(2, 2)]) }
}

fn sample() -> State {
  var saved = State {}
  saved.certificates.insert("bosiet", bosiet)
  saved.workers.insert("ann", rigger("2027-03-10"))
  saved
}

// Returns whether the rules let someone make this edit to the sample. Cora is a coordinator, and
// everyone else is a worker.
fn is_allowed(user_id: Str, make_edit: fn(edit State)) -> Bool {
  role = if user_id == "cora" { Role.coordinator } else { Role.worker }
  before = sample()
  var after = copy before, tx = saved_state.fake_tx(user_id, Moment.epoch(), role.rank())
  make_edit(edit after)
  saved_state.run_rules(before, after, edit tx)
  tx.broken_rule is none
}

test "only a coordinator can set someone else's name" {
  expect is_allowed(each("ann", "cora"), db => db.names.put("ann", "Ann"))
  expect not is_allowed("bo", db => db.names.put("ann", "Ann"))
}

test "only a coordinator changes the list of certificates" {
  expect is_allowed("cora", db => db.certificates.put("other", bosiet))
  expect not is_allowed("ann", db => db.certificates.put("other", bosiet))
  expect not is_allowed("ann", db => db.certificates.remove("bosiet"))
}

test "only a coordinator changes a rotation" {
  expect is_allowed("cora", db => db.workers.put("ann", rigger("2027-03-17")))
  expect not is_allowed("ann", db => db.workers.put(each("ann", "bo"), rigger("2027-03-17")))
  expect not is_allowed("ann", db => db.workers.remove("ann"))
}
