// The dialogs in which relatives are added and edited.
import editing { Draft }
import text_search
import widgets/combobox
import ../../share/spelling { spelling_key }
import ../../src/board { Board, Person }
import ../../src/lineup { Household, Profile }
import ../../src/relatives
import ./form_dialog { FormDialog, form_id, new_record_key }
import ./layout { Field }
import ./relative_messages { NamedRefusals, SaveStatus }
import ./relative_saves { relative_saves }

// This stays open and remembers the household, since people are listed a household at a time. It's
// ready for the next of them as soon as one is sent, so an answer has nothing to clear.
pub view NewRelativeDialog(session: Board, on.close) {
  var draft = Draft<Profile>.blank()
  var cleared = Draft<Profile>.blank()  // the draft as the last send left it
  var is_ticked = false

  live household_keys = session.households.map(household => spelling_key(household.name))
  live typed_key = spelling_key(@draft.household.text())
  live has_household = not @typed_key.is_empty() and @household_keys.has(@typed_key)
  live is_untouched = @draft == @cleared
  live saves = relative_saves(
    session.summary.id,
    is_form_untouched: () => @is_untouched,
    on.give_back: @draft.set(value),
  )

  fn send(profile: Profile) {
    @saves.send(profile, joins_household: @has_household and @is_ticked)
    @cleared.household = @draft.household
    @draft = @cleared
    Window.focus("relative-name")
  }

  <FormDialog aria-label="New relatives" has_changes={not @is_untouched} on.close={on.close()}>
    <h2>"Who's coming?"</h2>
    <form id={form_id} edits={edit @draft} key={new_record_key} on.submit={send(form)}>
      <ProfileFields
        session={session}
        draft={edit @draft}
        refusal={@saves.messages.refusal_in_form()}
      />
      if @has_household {
        <label>
          <input type="checkbox" checked={edit @is_ticked}/>
          "Add them to their household's photographs"
        </label>
      }
      <NamedRefusals messages={@saves.messages}/>
      <footer>
        <button class="primary">"Add to the list"</button>
        <button type="button" on.click={on.close()}>"Close"</button>
        <SaveStatus messages={@saves.messages} is_saving={@saves.is_saving}/>
      </footer>
    </form>
  </FormDialog>
}

pub view RelativeEditor(session: Board, person: Person, on.close) {
  var draft = Draft.of(person.profile)

  <FormDialog aria-label="Edit a relative" on.close={on.close()}>
    <h2>"Edit a relative"</h2>
    <form
      id={form_id}
      edits={edit @draft}
      key={person.id}
      on.submit={
        await Server.relatives.update(session.summary.id, person.id, form)
        on.close()
      }
    >
      <ProfileFields session={session} draft={edit @draft}/>
      <footer>
        <button class="primary">"Save"</button>
        <button type="button" on.click={on.close()}>"Cancel"</button>
      </footer>
    </form>
  </FormDialog>
}

view ProfileFields(session: Board, edit draft: Draft<Profile>, refusal: Text? = none) {
  live typed = @draft.household.text()
  live households = session.households
    .map(household => household.name)
    .filter(name => not name.is_empty() and text_search.contains(name, @typed))

  <div class="labeled">
    // With `required`, the browser would mark it as wrong each time that it's cleared.
    <Field
      id="relative-name"
      label="Name"
      value={edit @draft.name}
      autocomplete="off"
      aria-required="true"
      autofocus
    />
    if refusal is some(reason) { <small class="field-error" role="alert">{reason}</small> }
  </div>
  <div class="field-pair">
    <div class="labeled">
      <label for="household">"Household (optional)"</label>
      <combobox.Combobox
        id="household"
        placeholder="The Parks"
        text={@typed}
        options={@households}
        no_options=""
        form-part={edit @draft.household}
        on.input={editing.enter(edit @draft.household, value)}
        on.pick={editing.enter(edit @draft.household, value)}
      >
        view row(name) { {name} }
      </combobox.Combobox>
    </div>
    <Field label="Must leave by (optional)" type="time" value={edit @draft.leaves_at}/>
  </div>
  <Field
    label="Note for the photographer (optional)"
    placeholder="Needs a chair"
    value={edit @draft.note}
  />
}
