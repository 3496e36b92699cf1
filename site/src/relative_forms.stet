// The dialogs in which relatives are added and edited.
import editing { Draft }
import locale
import text_search
import widgets/combobox
import ../../share/spelling { spelling_key }
import ../../src/board { Board, Person }
import ../../src/booking { Title }
import ../../src/lineup { Household, Profile }
import ../../src/relatives
import ./form_dialog { FormDialog, form_id }
import ./layout { Field }

// This stays open and remembers the household, since people are listed a household at a time.
pub view NewRelativeDialog(session: Board, on.close) {
  var added: Profile? = none
  var added_to: List<Title>? = none  // It's none if they were listed without the tick.
  var draft =
    Draft<Profile>.blank().preset((edit new) => new.household.set(@added?.household else ""))
  var is_ticked = false

  live household_keys = session.households.map(household => spelling_key(household.name))
  live typed_key = spelling_key(@draft.household.text())
  live has_household = not @typed_key.is_empty() and @household_keys.has(@typed_key)

  fn add(profile: Profile) {
    if @has_household and @is_ticked {
      titles = await Server.relatives.add_with_household(session.summary.id, profile)
      @added_to = titles
    } else {
      _ = await Server.relatives.add(session.summary.id, profile)
      @added_to = none
    }

    @added = profile
  }

  <FormDialog aria-label="New relatives" on.close={on.close()}>
    <h2>"Who's coming?"</h2>
    <form
      id={form_id}
      edits={edit @draft}
      key={1}
      on.submit={
        await add(form)
        form.reset()
        Window.focus("relative-name")
      }
    >
      <ProfileFields session={session} draft={edit @draft}/>
      if @has_household {
        <label>
          <input type="checkbox" checked={edit @is_ticked}/>
          "Add them to their household's photographs"
        </label>
      }
      <footer>
        <button class="primary">"Add to the list"</button>
        <button type="button" on.click={on.close()}>"Close"</button>
        <p role="status" class="success" class.long={@added_to is not none}>
          if @added is some(added) { {announcement(added.name, @added_to)} }
        </p>
      </footer>
    </form>
  </FormDialog>
}

fn announcement(name: Str, added_to: List<Title>?) -> Text {
  titles = added_to else return "Added {name}."
  if titles.is_empty() { return "Added {name} to the list, but to no photograph." }
  "Added {name} to the list, and to {locale.list(titles.map(title => "“{title}”"))}."
}

pub view RelativeEditor(session: Board, person: Person, on.close) {
  var draft = Draft.of(person.profile)

  <FormDialog aria-label="Edit a relative" on.close={on.close()}>
    <h2>"Edit a relative"</h2>
    <form
      id={form_id}
      edits={edit @draft}
      key={person.id}
      on.submit={
        await Server.relatives.update(session.summary.id, person.id, form)
        on.close()
      }
    >
      <ProfileFields session={session} draft={edit @draft}/>
      <footer>
        <button class="primary">"Save"</button>
        <button type="button" on.click={on.close()}>"Cancel"</button>
      </footer>
    </form>
  </FormDialog>
}

view ProfileFields(session: Board, edit draft: Draft<Profile>) {
  live typed = @draft.household.text()
  live households = session.households
    .map(household => household.name)
    .filter(name => not name.is_empty() and text_search.contains(name, @typed))

  <Field
    id="relative-name"
    label="Name"
    value={edit @draft.name}
    autocomplete="off"
    required
    autofocus
  />
  <div class="field-pair">
    <div class="labeled">
      <label for="household">"Household (optional)"</label>
      <combobox.Combobox
        id="household"
        placeholder="The Parks"
        text={@typed}
        options={@households}
        no_options=""
        form-part={edit @draft.household}
        on.input={editing.enter(edit @draft.household, value)}
        on.pick={editing.enter(edit @draft.household, value)}
      >
        view row(name) { {name} }
      </combobox.Combobox>
    </div>
    <Field label="Must leave by (optional)" type="time" value={edit @draft.leaves_at}/>
  </div>
  <Field
    label="Note for the photographer (optional)"
    placeholder="Needs a chair"
    value={edit @draft.note}
  />
}
