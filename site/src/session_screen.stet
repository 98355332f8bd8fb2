// One session, as staff see it.
import ../../src/session_sheet
import ./layout { Shell }
import ./session_forms { EditSessionDialog }
import ./words

view SessionScreen(id: Text) at "/sessions/{id}" in Shell {
  live sheet = await Server.session_sheet.get(id)
  live listing = @sheet.listing
  live slot = @listing.slot
  var is_editing = false

  <title>{words.when(@slot)}</title>
  <header>
    <hgroup>
      <h1>{words.when(@slot)}</h1>
      <p>"{@slot.room} · {words.places(@listing.places)}"</p>
    </hgroup>
    <button on.click={@is_editing = true}>"Edit"</button>
  </header>
  if @is_editing {
    <EditSessionDialog listing={@listing} on.close={@is_editing = false}/>
  }
}
