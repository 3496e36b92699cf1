// These tests break each rule in `State.rules` on purpose. The mutations never do, so nothing else
// would notice if a rule were weakened or removed.
import ./booking { Title }
import ./lineup { after_latecomer, at_studio, group, with_lapsed_pick }
import ./sittings { booking_for }

// A and B have had their picture taken, and C and D are waiting for theirs.
fn under_way() -> Lineup {
  var family = at_studio(["AB", "CD"])
  _ = family.mark_taken(group("AB"))
  family
}

pub fn may_customer_save(was: Lineup, now: Lineup) -> Bool { is_just_planning(was, now) }

fn sitting_of(
  owner: Str,
  title: Title = "Reunion",
  family: Lineup = under_way(),
) -> Private<Sitting> {
  Private(owner, Sitting { booking: booking_for(title), lineup: family })
}

// Returns whether the rules let `user_id` make this edit, starting from a State in which Ann has
// one sitting.
fn is_allowed(user_id: Str, role: Int = 0, make_edit: fn(edit State)) -> Bool {
  var before = State {}
  before.sittings.insert("1", sitting_of("ann"))
  var after = copy before, tx = saved_state.fake_tx(user_id, Moment.epoch(), role)
  make_edit(edit after)
  saved_state.run_rules(before, after, edit tx)
  tx.broken_rule is none  // It's an Error, whose text() is the rule's message, or else its name.
}

test "only staff can set someone else's name" {
  expect is_allowed("ann", current => current.names.put("ann", "Ann"))
  expect not is_allowed("bo", current => current.names.put("ann", "Ann"))
  expect is_allowed("bo", Role.photographer.rank(), current => current.names.put("ann", "Ann"))
}

test "staff send invitations only as themselves" {
  staff = Role.photographer.rank()
  expect is_allowed("pat", staff, current => current.inviters.put("cal", "pat"))
  expect not is_allowed("pat", staff, current => current.inviters.put("cal", "bo"))
  expect not is_allowed("ann", current => current.inviters.put("cal", "ann"))
}

test "a customer changes only her own sessions" {
  renamed = sitting_of("ann", "Renamed")
  expect is_allowed("ann", current => current.sittings.put("1", renamed))
  expect is_allowed("pat", Role.photographer.rank(), current => current.sittings.put("1", renamed))
  expect not is_allowed("bo", current => current.sittings.put("1", renamed))
}

test "a session belongs to whoever booked it" {
  expect is_allowed("bo", current => current.sittings.put("2", sitting_of("bo", family: Lineup())))
  expect not is_allowed(
    "bo",
    current => current.sittings.put("2", sitting_of("ann", family: Lineup())),
  )
  expect not is_allowed(
    "pat",
    Role.admin.rank(),
    current => current.sittings.put("1", sitting_of("pat")),
  )
}

test "only a photographer records what happens at the studio" {
  var family = under_way()
  match each(0..6) {
    0 => family.set_here(3, false)
    1 => family.send_home(6)
    2 => family.skip(group("CD"))
    3 => family.pick(group("CD"))
    4 => family.leave_out(5)
    else => family.put_back(group("AB"), from: under_way().request(7).progress)
  }

  changed = sitting_of("ann", family: family)
  expect is_allowed("pat", Role.photographer.rank(), current => current.sittings.put("1", changed))
  expect not is_allowed("ann", current => current.sittings.put("1", changed))
}

test "a customer can't give a request a picture" {
  var retaking = under_way()
  retaking.put_back(group("AB"), from: retaking.request(7).progress)
  var regrouped = copy retaking
  regrouped.edit_request(7, "AB", group("ABC"))
  expect is_just_planning(retaking, regrouped)
  expect not is_just_planning(regrouped, retaking)
  regrouped.edit_request(7, "AB", group("AB"))
  expect not is_just_planning(regrouped, retaking)
}

test "a customer can't count anyone in, but her edit may set a request aside" {
  var was = under_way()
  was.leave_out(4)
  var counted_in = copy was, edited = copy was
  counted_in.count_in(4)
  edited.edit_request(8, "D", group("D"))
  expect not is_just_planning(was, counted_in) and is_just_planning(was, edited)
}

test "a customer can't change who is missing from a picture that's waiting for its retake" {
  var (partial, number) = after_latecomer()
  partial.put_back(group("A"), from: :taken(number))
  var whole = at_studio(["AB"])
  whole.put_back(group("AB"), from: :taken(whole.mark_taken(group("AB"))))
  expect whole.request(7).earlier_take == number
  for is_here in [false, true] { whole.set_here(2, is_here) }  // So that the sets are alike.
  expect not is_just_planning(partial, whole)
}

test "a customer can take a latecomer off a retake that keeps its picture, but can't add one" {
  var (whole, number) = after_latecomer()
  whole.put_back(group("A"), from: :taken(number))
  var trimmed = copy whole
  trimmed.edit_request(7, "A", group("A"))
  expect trimmed.request(7).earlier_take == number
  expect is_just_planning(whole, trimmed) and not is_just_planning(trimmed, whole)
}

test "a customer ends a pick only if its shot isn't wanted, before her change or after it" {
  var picking = under_way()
  picking.pick(group("CD"))
  var removed = copy picking, repicked = copy picking
  removed.remove_request(8)
  expect removed.picked is none and is_just_planning(picking, removed)
  expect not is_just_planning(picking, under_way())

  repicked.edit_request(8, "EF", group("EF"))
  repicked.pick(group("EF"))
  expect not is_just_planning(picking, repicked)

  lapsed = with_lapsed_pick()
  var asked = copy lapsed
  _ = asked.add_request("Again", group("AB"))
  expect asked.picked is none and is_just_planning(lapsed, asked)
}

test "a customer can't change the set that an undo would go back to" {
  var was = under_way()
  _ = was.mark_taken(group("CD"))
  var now = copy was
  for is_here in [false, true] { now.set_here(1, is_here) }
  expect is_just_planning(was, was) and not is_just_planning(was, now)
}
