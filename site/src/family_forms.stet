// The dialogs that add a family and edit one.
import editing { Draft }
import ../../src/families { Details }
import ./parts { Field, FormButtons, FormDialog }

pub view NewFamilyDialog(on.add: Text, on.close) {
  var draft = Draft<Details>.blank()

  <FormDialog title="Add a family" on.close={on.close()}>
    <form
      edits={edit @draft}
      key={1}
      on.submit={
        id = await Server.families.add(form)
        form.reset()
        await on.add(id)
      }
    >
      <FamilyFields family={edit @draft}/>
      <FormButtons accept="Add family" on.close={on.close()}/>
    </form>
  </FormDialog>
}

pub view EditFamilyDialog(id: Text, family: Details, on.close) {
  var draft = Draft.of(family)

  <FormDialog title="Edit the family's details" on.close={on.close()}>
    <form
      edits={edit @draft}
      key={id}
      on.submit={
        await Server.families.update(id, form)
        on.close()
      }
    >
      <FamilyFields family={edit @draft}/>
      <FormButtons accept="Save" on.close={on.close()}/>
    </form>
  </FormDialog>
}

view FamilyFields(edit family: Draft<Details>) {
  <Field label="Family name" value={edit @family.name} required autocomplete="off"/>
  <div class="pair">
    <Field label="Person they visit" value={edit @family.prisoner} required autocomplete="off"/>
    <Field label="Prison number" value={edit @family.prison_number} required autocomplete="off"/>
  </div>
  <Field label="Phone" type="tel" value={edit @family.phone} autocomplete="off"/>
  <Field
    label="Travel note"
    hint="Such as “Three hours by bus”. The family can read this."
    value={edit @family.travel_note}
  />
}
