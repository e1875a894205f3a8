// These tests break each rule in `State.rules` on purpose. The mutations never do, so nothing else
// would notice if a rule were weakened or removed.

import ../share/suggested { suggested_guide }

fn edition_of(guide: Guide) -> Edition {
  Edition { guide, author_id: "ada", published_at: Moment.epoch() }
}

fn sample_state() -> State {
  var sample = State {}
  sample.editions.insert(1, edition_of(suggested_guide))
  sample
}

// Returns whether the rules let someone make this edit. "ada" is an administrator.
fn is_allowed(user_id: Str, make_edit: fn(edit State)) -> Bool {
  before = sample_state()
  role: Role = if user_id == "ada" { :administrator } else { :moderator }
  var after = copy before, tx = saved_state.fake_tx(user_id, Moment.epoch(), role.rank())
  make_edit(edit after)
  saved_state.run_rules(before, after, edit tx)
  tx.broken_rule is none
}

test "only an administrator can set someone else's name" {
  expect is_allowed(each("ann", "ada"), db => db.names.put("ann", "Ann"))
  expect not is_allowed("bo", db => db.names.put("ann", "Ann"))
}

test "only an administrator changes the guide, by adding an edition that can be ruled by" {
  shorter = edition_of(Guide { ..suggested_guide, factors: suggested_guide.factors[..2] })
  expect is_allowed("ada", db => db.editions.put(2, shorter))
  expect not is_allowed("ann", db => db.editions.put(2, shorter))
  expect not is_allowed("ada", db => db.editions.put(1, shorter))
  expect not is_allowed("ada", db => db.editions.remove(1))
  expect not is_allowed("ada", db => db.editions.put(2, edition_of(Guide {})))
}
