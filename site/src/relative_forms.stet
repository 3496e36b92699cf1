// The dialogs in which relatives are added and edited.
import editing { Draft }
import locale
import text_search
import widgets/combobox
import ../../share/spelling { spelling_key }
import ../../src/board { Board, Person }
import ../../src/booking { Title }
import ../../src/lineup { Household, Profile }
import ../../src/relatives
import ./form_dialog { FormDialog, form_id }
import ./layout { Field }

// `added_to` has the titles of their photographs, or is none if they were listed without the tick.
data Added { name: Text, added_to: List<Title>? }

// This stays open and remembers the household, since people are listed a household at a time. It's
// ready for the next of them as soon as one is sent, so an answer has nothing to clear.
pub view NewRelativeDialog(session: Board, on.close) {
  var draft = Draft<Profile>.blank()
  var cleared = Draft<Profile>.blank()  // the draft as the last send left it
  var is_ticked = false
  var last_sent: Profile? = none
  var added = List<Added>()  // Several answers may come at once.

  // Someone who is refused goes back in the form, unless that would overwrite a later entry.
  var refusal: Text? = none
  var earlier_refusals = List<Text>()

  live household_keys = session.households.map(household => spelling_key(household.name))
  live typed_key = spelling_key(@draft.household.text())
  live has_household = not @typed_key.is_empty() and @household_keys.has(@typed_key)
  live is_untouched = @draft == @cleared

  fn send(profile: Profile) {
    if not add.running { @added.clear() }
    @refusal = none
    @last_sent = profile
    add(profile, @has_household and @is_ticked)
    @cleared.household = @draft.household
    @draft = @cleared
    Window.focus("relative-name")
  }

  action add(profile: Profile, joins_household: Bool) {
    overlap if running

    added_to = await list(session.summary.id, profile, joins_household) catch error {
      if @is_untouched and @last_sent == profile {
        @draft.set(profile)
        @refusal = error.message
      } else {
        @earlier_refusals.push("{profile.name}: {error.message}")
      }

      return
    }

    @added.push(Added { name: profile.name, added_to })
  }

  <FormDialog aria-label="New relatives" has_changes={not @is_untouched} on.close={on.close()}>
    <h2>"Who's coming?"</h2>
    <form id={form_id} edits={edit @draft} key={1} on.submit={send(form)}>
      <ProfileFields session={session} draft={edit @draft} refusal={@refusal}/>
      if @has_household {
        <label>
          <input type="checkbox" checked={edit @is_ticked}/>
          "Add them to their household's photographs"
        </label>
      }
      for i, reason in @earlier_refusals key i { <p class="form-error" role="alert">{reason}</p> }
      <footer>
        <button class="primary">"Add to the list"</button>
        <button type="button" on.click={on.close()}>"Close"</button>
        <p role="status" class.long={@added.any(it => it.added_to is not none)}>
          if not @added.is_empty() {
            <span class="success">{@added.map(announcement).join(" ")}</span>
          } else if add.running {
            <span class="muted">"Saving…"</span>
          }
        </p>
      </footer>
    </form>
  </FormDialog>
}

fn list(session_id: Text, profile: Profile, joins_household: Bool) -> List<Title>? {
  if joins_household {
    return await Server.relatives.add_with_household(session_id, profile)
  }

  _ = await Server.relatives.add(session_id, profile)
  none
}

fn announcement(added: Added) -> Text {
  Added { name, added_to } = added
  titles = added_to else return "Added {name}."
  if titles.is_empty() { return "Added {name} to the list, but to no photograph." }
  "Added {name} to the list, and to {locale.list(titles.map(title => "“{title}”"))}."
}

pub view RelativeEditor(session: Board, person: Person, on.close) {
  var draft = Draft.of(person.profile)

  <FormDialog aria-label="Edit a relative" on.close={on.close()}>
    <h2>"Edit a relative"</h2>
    <form
      id={form_id}
      edits={edit @draft}
      key={person.id}
      on.submit={
        await Server.relatives.update(session.summary.id, person.id, form)
        on.close()
      }
    >
      <ProfileFields session={session} draft={edit @draft}/>
      <footer>
        <button class="primary">"Save"</button>
        <button type="button" on.click={on.close()}>"Cancel"</button>
      </footer>
    </form>
  </FormDialog>
}

view ProfileFields(session: Board, edit draft: Draft<Profile>, refusal: Text? = none) {
  live typed = @draft.household.text()
  live households = session.households
    .map(household => household.name)
    .filter(name => not name.is_empty() and text_search.contains(name, @typed))

  <div class="labeled">
    // With `required`, the browser would mark it as wrong each time that it's cleared.
    <Field
      id="relative-name"
      label="Name"
      value={edit @draft.name}
      autocomplete="off"
      aria-required="true"
      autofocus
    />
    if refusal is some(reason) { <small class="field-error" role="alert">{reason}</small> }
  </div>
  <div class="field-pair">
    <div class="labeled">
      <label for="household">"Household (optional)"</label>
      <combobox.Combobox
        id="household"
        placeholder="The Parks"
        text={@typed}
        options={@households}
        no_options=""
        form-part={edit @draft.household}
        on.input={editing.enter(edit @draft.household, value)}
        on.pick={editing.enter(edit @draft.household, value)}
      >
        view row(name) { {name} }
      </combobox.Combobox>
    </div>
    <Field label="Must leave by (optional)" type="time" value={edit @draft.leaves_at}/>
  </div>
  <Field
    label="Note for the photographer (optional)"
    placeholder="Needs a chair"
    value={edit @draft.note}
  />
}
