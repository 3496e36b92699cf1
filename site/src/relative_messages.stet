// What “Who's coming?” says about the relatives that it has sent.
import locale
import ../../src/booking { Title }

// With the box ticked, the answer has the titles of the photographs that they were put in.
pub type Added = to_list(name: Text) | with_household(name: Text, titles: List<Title>)

// If they're back in the form, it's shown under their name. Otherwise it has to say whom it's for.
pub data Refusal { name: Text, reason: Text, is_back_in_form: Bool }

// These are lists, since several answers may come at once.
pub data Messages { added: List<Added> = [], refusals: List<Refusal> = [] }

pub fn Messages.refusal_in_form(self) -> Text? {
  @refusals.last_where(it => it.is_back_in_form)?.reason
}

pub view NamedRefusals(messages: Messages) {
  for i, refusal in messages.refusals.filter(it => not it.is_back_in_form) key i {
    <p class="form-error" role="alert">"{refusal.name}: {refusal.reason}"</p>
  }
}

pub view SaveStatus(messages: Messages, is_saving: Bool) {
  <p role="status" class.long={messages.added.any(it => it is :with_household(_, _))}>
    if not messages.added.is_empty() {
      <span class="success">{messages.added.map(announcement).join(" ")}</span>
    } else if is_saving {
      <span class="muted">"Saving…"</span>
    }
  </p>
}

fn announcement(added: Added) -> Text {
  match added {
    :to_list(name) => "Added {name}."
    :with_household(name, []) => "Added {name} to the list, but to no photograph."
    :with_household(name, titles) => {
      "Added {name} to the list, and to {locale.list(titles.map(title => "“{title}”"))}."
    }
  }
}
