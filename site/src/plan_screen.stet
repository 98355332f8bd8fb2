// A plan for the whole queue, which staff look over and a liaison gives.
import calls { Seen }
import locale
import router
import extra/data_table { Column }
import widgets/dialog
import widgets/toasts
import ../../src/account
import ../../src/plans { Line, Outcome, Plan }
import ../../src/records { ExtraWait }
import ./layout { Shell }
import ./parts { Field }
import ./words

view PlanScreen(edit extra_wait: ExtraWait = 14) at "/queue/plan" in Shell {
  live me = await Server.account.me()
  live latest = await Server.plans.get(@extra_wait)

  fn choose(days: ExtraWait) { @extra_wait = days }

  <title>"A plan for the queue"</title>
  <nav><a href="/queue">"← The queue"</a></nav>
  <hgroup>
    <h1>"A plan for the queue"</h1>
    <p>"It keeps deadlines in queue order, and moves no booking. Looking saves nothing."</p>
  </hgroup>
  <form class="extra-wait short-form" key={@extra_wait} on.submit={choose(form)}>
    <Field
      label="Extra wait, in days"
      hint="How much longer a family with no chances may wait, so that others keep their deadlines."
      name="days"
      inputmode="numeric"
      value="{@extra_wait}"
    />
    <button>"Plan with this wait"</button>
  </form>
  <ShownPlan latest={@latest} may_give={@me.is_liaison} key={@latest.proposal.extra_wait}/>
}

// The server's plan follows everyone's changes, but the one that's shown only changes on request.
view ShownPlan(latest: Plan, may_give: Bool) {
  var shown = latest
  live count = @shown.proposal.places.size
  live still_holds = latest.proposal == @shown.proposal

  fn give() {
    proposal = @shown.proposal
    given = words.places(proposal.places.size)
    question = "Give {given}, as planned with an extra wait of {words.days(proposal.extra_wait)}?"
    if not await dialog.confirm(question, accept: "Give {given}", decline: "Go back") { return }

    // allow(unchecked-edit): no refresh changes the plan that's shown
    await Server.plans.give(Seen.of(proposal))
    toasts.show("Gave {given}.", kind: :success)
    router.push("/queue")
  }

  // Their own giving changes the queue too, and that may be heard of before its reply.
  if latest != @shown and Server.plans.give.pending.is_empty() {
    <div class="notice row out-of-date" role="alert">
      <p>
        if @still_holds {
          "The queue has changed since this plan was made, but its places are the same."
        } else {
          "This plan is out of date, and can't be given."
        }
      </p>
      <button class="end" on.click={@shown = latest}>"Show the new plan"</button>
    </div>
  }
  <h2>"With an extra wait of {words.days(@shown.proposal.extra_wait)}"</h2>
  <Totals lines={@shown.lines}/>
  <div class="row giving">
    if @count == 0 {
      <p class="muted">"This plan has no places to give."</p>
    } else if may_give {
      <p class="muted">"A plan is only given whole. Give any exceptions by hand first."</p>
      <button class="primary end" disabled={not @still_holds} on.click={await give()}>
        "Give this plan"
      </button>
    } else {
      <p class="muted">"Only a family liaison can give a plan."</p>
    }
  </div>
  <PlanTable lines={@shown.lines}/>
}

view Totals(lines: List<Line>) {
  live in_time = lines.count(it => it.outcome is :in_time(_))
  live late = lines.count(it => it.outcome is :late(_, _))
  live days_late = lines.sum(it => if it.outcome is :late(_, days) { days } else { 0 })

  <dl class="stats">
    <div><dt>"In time"</dt><dd>"{@in_time}"</dd></div>
    <div><dt>"Late"</dt><dd>"{@late}"</dd></div>
    <div><dt>"Without a place"</dt><dd>"{lines.size - @in_time - @late}"</dd></div>
    <div><dt>"Days late in all"</dt><dd>"{@days_late}"</dd></div>
  </dl>
}

// None of them sorts, since the queue's order is the rule.
fn columns() -> List<Column> {
  [
    data_table.column("family", "Family", sortable: false, cell_class: "wrap"),
    data_table.column("deadline", "Due by", sortable: false, width: 160),
    data_table.column("place", "Place", sortable: false, cell_class: "wrap", has_data: false),
  ]
}

view PlanTable(lines: List<Line>) {
  live table = data_table.table(lines, line => line.visit_id, columns(), is_paged: false)

  <data_table.Table
    table={@table}
    class="plan"
    label="The plan"
    empty="Nobody is waiting for a place."
  >
    view cell(line, field) {
      match field {
        "family" => <span class="row">
          <span class="turn">"{line.turn}"</span>
          <span class="lines">
            <a class="who" href="/visits/{line.visit_id}">"{line.family} family"</a>
            <small>"{line.prisoner} · Canceled {locale.date(line.original_date)}"</small>
          </span>
        </span>
        "deadline" => "{locale.date(line.deadline)}"
        else => <Place outcome={line.outcome}/>
      }
    }
  </data_table.Table>
}

view Place(outcome: Outcome) {
  <span class="lines outcome">
    match outcome {
      :in_time(slot) => <span>{words.when_and_where(slot)}</span>
      :late(slot, days) => {
        <span>{words.when_and_where(slot)}</span>
        <span class="caution">"{words.days(days)} late"</span>
      }
      :nothing_ticked => <span class="danger">"No place: nothing ticked"</span>
      :no_room => <span class="danger">"No place: no room"</span>
    }
  </span>
}
