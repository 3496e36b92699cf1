// The saves that “Who's coming?” has sent. Several may be on their way, since it waits for none.
import ../../src/lineup { Profile }
import ../../src/relatives
import ./relative_messages { Added, Messages, Refusal }

// Someone who is refused is given back to the form, unless that would overwrite a later entry.
pub helper relative_saves(
  session_id: Text,
  is_form_untouched: fn() -> Bool,
  on.give_back: Profile,
) {
  var last_sent: Profile? = none
  pub var messages = Messages {}
  pub live is_saving = save.running

  pub fn send(profile: Profile, joins_household: Bool) {
    if not save.running { @messages.added.clear() }
    @messages.refusals.retain(it => not it.is_back_in_form)
    @last_sent = profile
    save(profile, joins_household)
  }

  action save(profile: Profile, joins_household: Bool) {
    overlap if running

    added = await add(session_id, profile, joins_household) catch error {
      is_back_in_form = is_form_untouched() and @last_sent == profile
      if is_back_in_form { on.give_back(profile) }
      @messages.refusals.push(Refusal {
        name: profile.name,
        reason: error.message,
        is_back_in_form,
      })

      return
    }

    @messages.added.push(added)
  }
}

fn add(session_id: Text, profile: Profile, joins_household: Bool) -> Added {
  if joins_household {
    titles = await Server.relatives.add_with_household(session_id, profile)
    return :with_household(profile.name, titles)
  }

  _ = await Server.relatives.add(session_id, profile)
  :to_list(profile.name)
}
