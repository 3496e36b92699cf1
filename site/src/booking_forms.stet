// The dialogs in which a session is booked or changed.
import editing { Draft }
import router
import widgets/dialog
import ../../src/booking { Booking }
import ../../src/sittings
import ./layout { Field }

pub view NewBookingDialog(on.close) {
  var draft = Draft<Booking>.blank()

  <dialog.Dialog aria-label="Plan a session" on.close={on.close()}>
    <h2>"Plan a session"</h2>
    <form
      edits={edit @draft}
      key={1}
      on.submit={
        id = await Server.sittings.book(form)
        router.push("/sessions/{id}")
      }
    >
      <BookingFields draft={edit @draft}/>
      <footer>
        <button class="primary">"Create session"</button>
        <button type="button" on.click={on.close()}>"Cancel"</button>
      </footer>
    </form>
  </dialog.Dialog>
}

view BookingFields(edit draft: Draft<Booking>) {
  <Field label="Occasion" placeholder="Nana's 80th" value={edit @draft.title} required autofocus/>
  <div class="field-pair">
    <Field label="Date" type="date" value={edit @draft.date} required/>
    <Field label="Starts at" type="time" value={edit @draft.starts_at} required/>
  </div>
  <Field label="Minutes for each shot" type="number" value={edit @draft.minutes_per_shot} required/>
}
