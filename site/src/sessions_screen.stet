// The staff's list of spare sessions.
import icons { Icon }
import widgets/tabs
import ../../src/sessions { Listing }
import ../../src/slots { Phase }
import ./layout { Shell }
import ./parts { DateTile }
import ./session_forms { NewSessionDialog }
import ./words

table tab_name(phase: Phase) -> Str {
  :upcoming => "Upcoming"
  :started  => "Past"
  :canceled => "Canceled"
}

view SessionsScreen(edit phase: Phase = :upcoming) at "/sessions" in Shell {
  live listed = await Server.sessions.list()
  live matching = @listed.filter(listing => listing.slot.phase == @phase)
  live nearest_first = if @phase is :upcoming { @matching } else { @matching.reversed() }
  var is_adding = false

  <title>"Spare sessions"</title>
  <header>
    <hgroup>
      <h1>"Spare sessions"</h1>
      <p>"Relatives see each upcoming session, and tick those that they can travel to."</p>
    </hgroup>
    <button class="primary" on.click={@is_adding = true}>
      <Icon name={icons.plus}/>"List a session"
    </button>
  </header>
  <tabs.Tabs
    id="phases"
    aria-label="Which sessions"
    items={Phase.all}
    selected={@phase}
    on.select={@phase = value}
  >
    view label(choice) { {tab_name(choice)} }
  </tabs.Tabs>
  <tabs.Panel id="phases">
    if @matching.is_empty() {
      <p class="empty">"There are no {tab_name(@phase).lower_ascii()} sessions."</p>
    }
    <ul class="tiles">
      for listing in @nearest_first key listing.slot.id { <SessionTile listing={listing}/> }
    </ul>
  </tabs.Panel>
  if @is_adding { <NewSessionDialog on.close={@is_adding = false}/> }
}

view SessionTile(listing: Listing) {
  live slot = listing.slot

  <li>
    <a class="tile" href="/sessions/{@slot.id}" aria-label={words.when(@slot)}>
      <DateTile date={@slot.date}/>
      <span class="lines">
        <strong>{words.when(@slot)}</strong>
        <small>"{@slot.room} · {words.occupancy(listing)}"</small>
        <progress aria-label="Places taken" value={listing.taken} max={listing.places}></progress>
      </span>
    </a>
  </li>
}
