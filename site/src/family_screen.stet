// One family, as staff see it.
import ../../src/families
import ../../src/overview
import ../../src/relatives
import ../../src/ticks
import ./family_forms { EditFamilyDialog }
import ./layout { Shell }
import ./parts { Change, FamilyFacts }
import ./relatives_panel { RelativesPanel }
import ./tick_list { TickList }
import ./visit_parts { VisitCard }
import ./words

view FamilyScreen(id: Text) at "/families/{id}" in Shell {
  live shown = await Server.overview.of_family(id)
  live accounts = await Server.relatives.list(id)
  live changes = await Server.ticks.changes(id)
  live numbers = await Server.families.number_changes(id)
  live family = @shown.family
  var is_editing = false

  <title>"{@family.name} family"</title>
  <header>
    <hgroup>
      <h1>"{@family.name} family"</h1>
      <FamilyFacts family={@family}/>
    </hgroup>
    <button on.click={@is_editing = true}>"Edit details"</button>
    <a class="button primary" href="/record?family={id}">"Record a canceled visit"</a>
  </header>
  if @shown.visits.is_empty() {
    <p class="empty">"None of this family's visits has been canceled."</p>
  }
  <ul class="visits">
    for visit in @shown.visits.sorted_by(it => not it.is_owed) { <VisitCard visit={visit}/> }
  </ul>
  <section>
    <hgroup>
      <h2>"Sessions they can travel to"</h2>
      <p>"If the family phones or writes, tick for them here."</p>
    </hgroup>
    <TickList family={@shown}/>
  </section>
  <RelativesPanel family_id={id} listed={@accounts}/>
  if not @changes.is_empty() {
    <section>
      <hgroup>
        <h2>"Ticks that staff changed"</h2>
        <p>"Only staff can see these."</p>
      </hgroup>
      <ol class="timeline">
        for entry in @changes {
          verb = if entry.is_ticked { "Ticked" } else { "Unticked" }
          <Change what="{verb} {words.when_and_where(entry.slot)}" at={entry.at} who={entry.who}/>
        }
      </ol>
    </section>
  }
  if not @numbers.is_empty() {
    <section>
      <hgroup>
        <h2>"Changes of prison number"</h2>
        <p>"Only staff can see these."</p>
      </hgroup>
      <ol class="timeline">
        for entry in @numbers {
          <Change what="Changed from {entry.from} to {entry.to}" at={entry.at} who={entry.who}/>
        }
      </ol>
    </section>
  }
  if @is_editing {
    <EditFamilyDialog id={id} family={@family} on.close={@is_editing = false}/>
  }
}
