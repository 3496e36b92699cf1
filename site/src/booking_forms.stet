// The dialogs in which a session is booked or changed.
import editing { Draft }
import router
import ../../src/booking { Booking }
import ../../src/sittings { Summary }
import ./form_dialog { FormDialog, form_id, new_record_key }
import ./layout { Field }

pub view NewBookingDialog(on.close) {
  var draft = Draft<Booking>.blank()

  <FormDialog aria-label="Plan a session" on.close={on.close()}>
    <h2>"Plan a session"</h2>
    <form
      id={form_id}
      edits={edit @draft}
      key={new_record_key}
      on.submit={
        id = await Server.sittings.book(form)
        router.push("/sessions/{id}")
      }
    >
      <BookingFields draft={edit @draft}/>
      <footer>
        <button class="primary">"Create session"</button>
        <button type="button" on.click={on.close()}>"Cancel"</button>
      </footer>
    </form>
  </FormDialog>
}

pub view BookingEditor(summary: Summary, on.close) {
  var draft = Draft.of(summary.booking)

  <FormDialog aria-label="Edit the session" on.close={on.close()}>
    <h2>"Edit the session"</h2>
    <form
      id={form_id}
      edits={edit @draft}
      key={summary.id}
      on.submit={
        await Server.sittings.update(summary.id, form)
        on.close()
      }
    >
      <BookingFields draft={edit @draft}/>
      <footer>
        <button class="primary">"Save"</button>
        <button type="button" on.click={on.close()}>"Cancel"</button>
      </footer>
    </form>
  </FormDialog>
}

view BookingFields(edit draft: Draft<Booking>) {
  <Field label="Occasion" placeholder="Nana's 80th" value={edit @draft.title} required autofocus/>
  <div class="field-pair">
    <Field label="Date" type="date" value={edit @draft.date} required/>
    <Field label="Starts at" type="time" value={edit @draft.starts_at} required/>
  </div>
  <Field label="Minutes for each shot" type="number" value={edit @draft.minutes_per_shot} required/>
}
