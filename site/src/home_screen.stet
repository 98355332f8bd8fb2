// The one screen that a relative needs. Staff are sent on to the queue.
import router
import widgets/tabs
import ../../src/account
import ../../src/overview { Overview }
import ../../src/summaries { Outlook, Summary }
import ./family_screen { FamilyFacts }
import ./layout { Shell }
import ./tick_list { TickList }
import ./visit_actions { GiveBackButton }
import ./visit_parts { VisitCard }
import ./words
import ../../src/outcomes

view HomeScreen() at "/" in Shell {
  live me = await Server.account.me()
  live mine = await Server.overview.mine()
  var chosen = 0

  task send_staff_on {
    run while @me.is_staff

    router.replace("/queue")
  }

  if @me.is_staff { return }
  <title>"Your visits"</title>
  if @mine.size > 1 {
    shown = min(@chosen, @mine.size - 1)
    <tabs.Tabs
      id="families"
      aria-label="Who you visit"
      items={List.filled_by(@mine.size, i => Int(i))}
      selected={shown}
      on.select={@chosen = value}
    >
      view label(i) { "{@mine.get(i)?.family.prisoner else ""}" }
    </tabs.Tabs>
    <tabs.Panel id="families"><FamilyHome home={@mine[shown]} key={@mine[shown].id}/></tabs.Panel>
  } else if @mine.first() is some(only) {
    <FamilyHome home={only}/>
  } else {
    <p class="empty">"You aren't in a family yet. Ask the prison's family liaison to add you."</p>
  }
}

view FamilyHome(home: Overview) {
  live owed = home.visits.filter(visit => visit.is_owed)
  live settled = home.visits.filter(visit => not visit.is_owed).reversed()

  <div class="stack family-home">
    <hgroup>
      <h1>
        if @owed.is_empty() {
          "No visits are owed to you"
        } else {
          "You're owed {words.visits(@owed.size)}"
        }
      </h1>
      <FamilyFacts family={home.family}/>
    </hgroup>
    <ul class="visits">
      for visit in @owed { <OwnVisit visit={visit}/> }
    </ul>
    <hgroup>
      <h2>"Which sessions can you travel to?"</h2>
      <p>
        "Tick every one that you could manage. A tick isn't a booking, so please don't travel until your visit says “Booked”."
      </p>
    </hgroup>
    <TickList family={home}/>
    if not @settled.is_empty() {
      <h2>"No longer owed"</h2>
      <ul class="visits">
        for visit in @settled { <VisitCard visit={visit}/> }
      </ul>
    }
  </div>
}

view OwnVisit(visit: Summary) {
  <VisitCard visit={visit}>
    if visit.outlook is some(outlook) { <p class="advice">{advice(outlook)}</p> }
    if visit.stage is :booked { <GiveBackButton visit={visit} label="We can't come"/> }
    if visit.stage is :to_confirm {
      <p class="advice">"This stays owed until staff confirm that it took place."</p>
    }
  </VisitCard>
}

fn advice(outlook: Outlook) -> Text {
  match outlook.prospect {
    :in_time => "The liaison will look for a place on {words.any_of(outlook.chances)}."
    :only_late => "The sessions open to you are after the deadline, but you can still be given one."
    :no_room =>
      "The sessions that you've ticked have no room for this visit. Can you manage another?"
    :nothing_ticked => "Tick the sessions that you can travel to, so that you can be given a place."
  }
}
