// These tests break each rule in `State.rules` on purpose. The mutations never do, so nothing else
// would notice if a rule were weakened or removed.
import ./booking { Title }
import ./sittings { booking_for }

fn sitting_of(owner: Str, title: Title = "Reunion") -> Private<Sitting> {
  Private(owner, Sitting { booking: booking_for(title) })
}

// Returns whether the rules let `user_id` make this edit, starting from a State in which Ann has
// one sitting.
fn is_allowed(user_id: Str, role: Int = 0, make_edit: fn(edit State)) -> Bool {
  var before = State {}
  before.sittings.insert("1", sitting_of("ann"))
  var after = copy before, tx = saved_state.fake_tx(user_id, Moment.epoch(), role)
  make_edit(edit after)
  saved_state.run_rules(before, after, edit tx)
  tx.broken_rule is none  // It's an Error, whose text() is the rule's message, or else its name.
}

test "only staff can set someone else's name" {
  expect is_allowed("ann", current => current.names.put("ann", "Ann"))
  expect not is_allowed("bo", current => current.names.put("ann", "Ann"))
  expect is_allowed("bo", Role.photographer.rank(), current => current.names.put("ann", "Ann"))
}

test "a customer changes only her own sessions" {
  renamed = sitting_of("ann", "Renamed")
  expect is_allowed("ann", current => current.sittings.put("1", renamed))
  expect is_allowed("pat", Role.photographer.rank(), current => current.sittings.put("1", renamed))
  expect not is_allowed("bo", current => current.sittings.put("1", renamed))
}

test "a session belongs to whoever booked it" {
  expect is_allowed("bo", current => current.sittings.put("2", sitting_of("bo")))
  expect not is_allowed("bo", current => current.sittings.put("2", sitting_of("ann")))
  expect not is_allowed(
    "pat",
    Role.admin.rank(),
    current => current.sittings.put("1", sitting_of("pat")),
  )
}
