// A plan for the whole queue, which staff look over.
import locale
import extra/data_table { Column }
import ../../src/plans { Line, Outcome, Plan }
import ../../src/records { ExtraWait }
import ./layout { Shell }
import ./parts { Field }
import ./words

view PlanScreen(edit extra_wait: ExtraWait = 14) at "/queue/plan" in Shell {
  live latest = await Server.plans.get(@extra_wait)

  fn choose(days: ExtraWait) { @extra_wait = days }

  <title>"A plan for the queue"</title>
  <nav><a href="/queue">"← The queue"</a></nav>
  <hgroup>
    <h1>"A plan for the queue"</h1>
    <p>
      "It keeps as many deadlines as it can, in turn, and moves no booking. Looking saves nothing."
    </p>
  </hgroup>
  <form class="extra-wait" key={@extra_wait} on.submit={choose(form)}>
    <Field
      label="Extra wait, in days"
      hint="How much longer a family with no chances may wait, so that others keep their deadlines."
      name="days"
      inputmode="numeric"
      value="{@extra_wait}"
    />
    <button>"Plan with this wait"</button>
  </form>
  <ShownPlan latest={@latest} key={@latest.proposal.extra_wait}/>
}

// The server's plan follows everyone's changes, but the one that's shown only changes on request.
view ShownPlan(latest: Plan) {
  var shown = latest

  if latest != @shown {
    <div class="notice row out-of-date" role="alert">
      <p>"The queue has changed since this plan was made."</p>
      <button class="end" on.click={@shown = latest}>"Show the new plan"</button>
    </div>
  }
  <Totals lines={@shown.lines}/>
  <PlanTable lines={@shown.lines}/>
}

view Totals(lines: List<Line>) {
  live in_time = lines.count(it => it.outcome is :in_time(_))
  live late = lines.count(it => it.outcome is :late(_, _))
  live days_late = lines.sum(it => if it.outcome is :late(_, days) { days } else { 0 })

  <dl class="stats">
    <div><dt>"In time"</dt><dd>"{@in_time}"</dd></div>
    <div><dt>"Late"</dt><dd>"{@late}"</dd></div>
    <div><dt>"Without a place"</dt><dd>"{lines.size - @in_time - @late}"</dd></div>
    <div><dt>"Days late in all"</dt><dd>"{@days_late}"</dd></div>
  </dl>
}

// None of them sorts, since the queue's order is the rule.
fn columns() -> List<Column> {
  [
    data_table.column("turn", "Turn", sortable: false, width: 70),
    data_table.column("family", "Family", sortable: false),
    data_table.column("deadline", "Due by", sortable: false),
    data_table.column("place", "Place", sortable: false, has_data: false),
  ]
}

view PlanTable(lines: List<Line>) {
  live table = data_table.table(lines, line => line.visit_id, columns(), is_paged: false)

  <data_table.Table
    table={@table}
    class="plan"
    label="The plan"
    empty="Nobody is waiting for a place."
  >
    view cell(line, field) {
      match field {
        "family" => <span class="lines">
          <a class="who" href="/visits/{line.visit_id}">"{line.family} family"</a>
          <small>"{line.prisoner} · Canceled {locale.date(line.original_date)}"</small>
        </span>
        "deadline" => "{locale.date(line.deadline)}"
        "place" => <Place outcome={line.outcome}/>
        else => "{@table.cell_text(line, field)}"
      }
    }
  </data_table.Table>
}

view Place(outcome: Outcome) {
  <span class="lines outcome">
    match outcome {
      :in_time(slot) => <span>{words.when_and_where(slot)}</span>
      :late(slot, days) => {
        <span>{words.when_and_where(slot)}</span>
        <span class="caution">"{words.days(days)} late"</span>
      }
      :nothing_ticked => <span class="danger">"No place: nothing ticked"</span>
      :no_room => <span class="danger">"No place: no room"</span>
    }
  </span>
}
