// The dialogs that start a report and that change its trip.
import editing { Draft }
import router
import widgets/dialog
import ../../share/trip { Trip }
import ../../src/reports
import ./layout { Field }

pub view NewTrip(on.close) {
  var draft = Draft<Trip>.blank()

  <dialog.Dialog aria-label="A new trip" on.close={on.close()}>
    <form
      edits={edit @draft}
      key={1}
      on.submit={
        id = await Server.reports.start(form)
        router.push("/reports/{id}")
      }
    >
      <h2>"Where did you go?"</h2>
      <TripFields trip={edit @draft} accept="Start report" on.cancel={on.close()}/>
    </form>
  </dialog.Dialog>
}

pub view TripEditor(id: Text, trip: Trip, on.close) {
  var draft = Draft.of(trip)

  <dialog.Dialog aria-label="This trip" on.close={on.close()}>
    <form
      edits={edit @draft}
      key={id}
      on.submit={
        await Server.reports.change_trip(id, form)
        await on.close()
      }
    >
      <h2>"Edit this trip"</h2>
      <TripFields trip={edit @draft} accept="Save" on.cancel={on.close()}/>
    </form>
  </dialog.Dialog>
}

view TripFields(edit trip: Draft<Trip>, accept: Str, on.cancel) {
  <Field label="Purpose" value={edit @trip.purpose} placeholder="Customer visit" required/>
  <Field label="Destination" value={edit @trip.destination} placeholder="Chicago" required/>
  <div class="fields">
    <Field label="First day" type="date" value={edit @trip.first_day} required/>
    <Field label="Last day" type="date" value={edit @trip.last_day} required/>
  </div>
  <footer>
    <button type="button" on.click={on.cancel()}>"Cancel"</button>
    <button class="primary">{accept}</button>
  </footer>
}
