// The refusals that more than one call gives.
part of lineup

pub const shot_has_changed = "That shot has changed since you saw it."

fn is_not_here(profile: Profile) -> calls.CallError { calls.invalid("{profile.name} isn't here.") }

fn has_been_left_out(profile: Profile) -> calls.CallError {
  calls.invalid(
    "{profile.name} has been left out. If they turn up, the photographer can count them in."
  )
}

// For a shot that would need them.
fn has_been_sent_home(profile: Profile) -> calls.CallError {
  calls.invalid(
    "{profile.name} has been sent home. If they're still here, the photographer can call them back."
  )
}

// For a change to their own status.
fn has_already_been_sent_home(profile: Profile) -> calls.CallError {
  calls.invalid("{profile.name} has already been sent home.")
}
