// The one screen that a relative needs. Staff are sent on to the queue.
import router
import widgets/tabs
import ../../src/account
import ../../src/families { Details }
import ../../src/overview { Overview }
import ../../src/summaries { Outlook, Summary }
import ./layout { Shell }
import ./parts { FamilyFacts }
import ./tick_list { TickList }
import ./visit_actions { GiveBackButton }
import ./visit_parts { VisitCard }
import ./words

view HomeScreen() at "/" in Shell {
  live me = await Server.account.me()
  live mine = await Server.overview.mine()

  task send_staff_on {
    run while @me.is_staff

    router.replace("/queue")
  }

  if @me.is_staff { return }
  <title>"Your visits"</title>
  if @mine.is_empty() {
    <p class="empty">"You aren't in a family yet. Ask the prison's family liaison to add you."</p>
  } else {
    <Home families={@mine}/>
  }
}

// A mail doesn't say which family it's about, so every family's visits are shown together, and
// their warnings come first.
view Home(families: List<Overview>) {
  live visits = families.flat_map(it => copy it.visits).sorted_by(it => it.original_date)
  live owed =
    @visits.filter(it => it.is_owed).sorted_by(it => families.size > 1 and it.called_off is none)
  live settled = @visits.filter(it => not it.is_owed).reversed()

  fn whose(visit: Summary) -> Text? {
    if families.size > 1 { prisoner_label(families, visit.family) } else { none }
  }

  <div class="stack family-home">
    <hgroup>
      <h1>
        if @owed.is_empty() {
          "No visits are owed to you"
        } else {
          "You're owed {words.visits(@owed.size)}"
        }
      </h1>
      if families is [only] { <FamilyFacts family={only.family}/> }
    </hgroup>
    <ul class="visits">
      for visit in @owed {
        <OwnVisit visit={visit} prisoner={whose(visit)}/>
      }
    </ul>
    <hgroup>
      <h2>"Which sessions can you travel to?"</h2>
      <p>
        "Tick every one that you could manage. A tick isn't a booking, so please don't travel until your visit says “Booked”."
      </p>
    </hgroup>
    if families is [only] { <TickList family={only}/> } else { <TickTabs families={families}/> }
    if not @settled.is_empty() {
      <h2>"No longer owed"</h2>
      <ul class="visits">
        for visit in @settled {
          <VisitCard visit={visit} prisoner={whose(visit)}/>
        }
      </ul>
    }
  </div>
}

// Two of a relative's families may visit one prisoner, or two of the same name.
fn prisoner_label(families: [Overview], family: Details) -> Text {
  is_shared = families.count(it => it.family.prisoner == family.prisoner) > 1
  if is_shared { "{family.prisoner} ({family.name} family)" } else { family.prisoner }
}

view TickTabs(families: List<Overview>) {
  // This is an id, so that the tab stays put if they join or leave another family.
  var chosen: Text? = families.first()?.id

  shown = families.first_where(it => it.id == @chosen) else families.first() else return

  <tabs.Tabs
    id="families"
    aria-label="Whose ticks to change"
    items={families.map(it => copy it.id)}
    selected={shown.id}
    on.select={@chosen = value}
  >
    view label(id) {
      if families.first_where(it => it.id == id) is some(own) {
        {prisoner_label(families, own.family)}
      }
    }
  </tabs.Tabs>
  <tabs.Panel id="families" class="stack">
    <hgroup>
      <h3>"The {shown.family.name} family's ticks"</h3>
      <FamilyFacts family={shown.family}/>
    </hgroup>
    <TickList family={shown} key={shown.id}/>
  </tabs.Panel>
}

view OwnVisit(visit: Summary, prisoner: Text?) {
  <VisitCard visit={visit} prisoner={prisoner}>
    if visit.outlook is some(outlook) { <p class="advice">{advice(outlook)}</p> }
    if visit.stage is :booked { <GiveBackButton visit={visit} label="We can't come"/> }
    if visit.stage is :to_confirm {
      <p class="advice">"This stays owed until staff confirm that it took place."</p>
    }
  </VisitCard>
}

fn advice(outlook: Outlook) -> Text {
  match outlook.prospect {
    :in_time => "The liaison will look for a place on {words.any_of(outlook.chances)}."
    :only_late => "The sessions open to you are after the deadline, but you can still be given one."
    :no_room =>
      "The sessions that you've ticked have no room for this visit. Can you manage another?"
    :nothing_ticked => "Tick the sessions that you can travel to, so that you can be given a place."
  }
}
