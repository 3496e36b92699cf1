// The dialogs in which relatives are added and edited.
import editing { Draft }
import text_search
import widgets/combobox
import ../../src/board { Board, Person }
import ../../src/lineup { Household, Profile }
import ../../src/relatives
import ./form_dialog { FormDialog, form_id }
import ./layout { Field }

// This stays open and remembers the household, since people are listed a household at a time.
pub view NewRelativeDialog(session: Board, on.close) {
  var added: Profile? = none
  var draft =
    Draft<Profile>.blank().preset((edit new) => new.household.set(@added?.household else ""))

  fn add(profile: Profile) {
    _ = await Server.relatives.add(session.summary.id, profile)
    @added = profile
  }

  <FormDialog aria-label="New relatives" on.close={on.close()}>
    <h2>"Who's coming?"</h2>
    <form
      id={form_id}
      edits={edit @draft}
      key={1}
      on.submit={
        await add(form)
        form.reset()
        Window.focus("relative-name")
      }
    >
      <ProfileFields session={session} draft={edit @draft}/>
      <footer>
        <button class="primary">"Add to the list"</button>
        <button type="button" on.click={on.close()}>"Close"</button>
        <p role="status" class="success">
          if @added is some(added) { "Added {added.name}." }
        </p>
      </footer>
    </form>
  </FormDialog>
}

pub view RelativeEditor(session: Board, person: Person, on.close) {
  var draft = Draft.of(person.profile)

  <FormDialog aria-label="Edit a relative" on.close={on.close()}>
    <h2>"Edit a relative"</h2>
    <form
      id={form_id}
      edits={edit @draft}
      key={person.id}
      on.submit={
        await Server.relatives.update(session.summary.id, person.id, form)
        on.close()
      }
    >
      <ProfileFields session={session} draft={edit @draft}/>
      <footer>
        <button class="primary">"Save"</button>
        <button type="button" on.click={on.close()}>"Cancel"</button>
      </footer>
    </form>
  </FormDialog>
}

view ProfileFields(session: Board, edit draft: Draft<Profile>) {
  live typed = @draft.household.text()
  live households = session.households
    .map(household => household.name)
    .filter(name => not name.is_empty() and text_search.contains(name, @typed))

  <Field
    id="relative-name"
    label="Name"
    value={edit @draft.name}
    autocomplete="off"
    required
    autofocus
  />
  <div class="field-pair">
    <div class="labeled">
      <label for="household">"Household (optional)"</label>
      <combobox.Combobox
        id="household"
        placeholder="The Parks"
        text={@typed}
        options={@households}
        no_options=""
        form-part={edit @draft.household}
        on.input={editing.enter(edit @draft.household, value)}
        on.pick={editing.enter(edit @draft.household, value)}
      >
        view row(name) { {name} }
      </combobox.Combobox>
    </div>
    <Field label="Must leave by (optional)" type="time" value={edit @draft.leaves_at}/>
  </div>
  <Field
    label="Note for the photographer (optional)"
    placeholder="Needs a chair"
    value={edit @draft.note}
  />
}
