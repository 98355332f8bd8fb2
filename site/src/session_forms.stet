// The dialogs that list a session and change one.
import editing { Draft }
import ../../src/sessions { Listing, Setup }
import ./parts { Field, FormButtons, FormDialog }

pub view NewSessionDialog(on.close) {
  <FormDialog title="List a spare session" on.close={on.close()}>
    <form
      on.submit={
        _ = await Server.sessions.add(form)
        form.reset()
        on.close()
      }
    >
      <div class="pair">
        <Field label="Day" name="date" type="date" required/>
        <Field label="Starts at" name="start" type="time" value="14:00" required/>
      </div>
      <Field label="Room" name="room" value="Visits hall" required/>
      <div class="pair">
        <Field label="Places" hint="Each is for one family." name="places" type="number" required/>
        <Field
          label="Weeks in a row"
          hint="On the same day and time."
          name="weeks"
          type="number"
          value="1"
          required
        />
      </div>
      <FormButtons accept="List it" on.close={on.close()}/>
    </form>
  </FormDialog>
}

pub view EditSessionDialog(listing: Listing, on.close) {
  var draft = Draft.of(Setup { room: listing.slot.room, places: listing.places })

  <FormDialog title="Change the room or places" on.close={on.close()}>
    <form
      edits={edit @draft}
      key={listing.slot.id}
      on.submit={
        await Server.sessions.update(listing.slot.id, form)
        on.close()
      }
    >
      <p class="muted">
        "Families tick a day and a time, so to move a session, cancel it and list another."
      </p>
      <div class="pair">
        <Field label="Room" value={edit @draft.room} required/>
        <Field label="Places" type="number" value={edit @draft.places} required/>
      </div>
      <FormButtons accept="Save" on.close={on.close()}/>
    </form>
  </FormDialog>
}
