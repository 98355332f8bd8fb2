// What can be done to a visit at each stage.
import calls
import widgets/dialog
import ../../src/outcomes
import ../../src/summaries { Summary }
import ./parts { ReasonButton }
import ./place_dialog { PlaceButton, can_be_placed }
import ./visit_parts { StageBadge }

pub view LiaisonActions(visit: Summary) {
  live decision = calls.deciding_on(visit.standing)

  match visit.stage {
    :waiting => <ReasonButton
      label="Withdraw this visit"
      detail="It will no longer be owed. Do this if it was recorded by mistake, or after a release."
      accept="Withdraw it"
      is_destructive={true}
      on.reason={await Server.outcomes.withdraw(@decision.seen, value)}
    />
    :booked => <ReasonButton
      label="Take the place back"
      detail="The visit goes back into the queue with its original date."
      accept="Take it back"
      is_destructive={true}
      on.reason={await Server.outcomes.take_back(@decision.seen, value)}
    />
    :made_up | :withdrawn => <ReasonButton
      label="Reopen this visit"
      detail="It will be owed again, with its original date and deadline."
      accept="Reopen it"
      on.reason={await Server.outcomes.reopen(@decision.seen, value)}
    />
    :to_confirm => {}
  }
  if can_be_placed(visit) { <PlaceButton visit={visit} is_next={true}/> }
}

// The end of a visit's row in a list, which asks how it went if that's still to be said.
pub view ConfirmOrBadge(visit: Summary) {
  if visit.stage is :to_confirm {
    <div class="row"><ConfirmButtons visit={visit}/></div>
  } else {
    <StageBadge stage={visit.stage}/>
  }
}

pub view ConfirmButtons(visit: Summary) {
  live decision = calls.deciding_on(visit.standing)

  <button
    aria-label="{visit.family.name} had their visit"
    on.click={await Server.outcomes.confirm(@decision.seen, true)}
  >
    "It took place"
  </button>
  <button
    aria-label="{visit.family.name} didn't have their visit"
    on.click={
      detail = "The {visit.family.name} family will go back into the queue."
      if await dialog.confirm(
        "The visit didn't happen?",
        detail,
        accept: "It's still owed",
        decline: "Go back",
      ) {
        await Server.outcomes.confirm(@decision.seen, false)
      }
    }
  >
    "It didn't happen"
  </button>
}

pub view GiveBackButton(visit: Summary, label: Str) {
  live decision = calls.deciding_on(visit.standing)

  action give_back() {
    skip if running

    detail = "It can go to another family. The visit will still be owed, with the same dates."
    if await dialog.confirm(
      "Give this place back?",
      detail,
      accept: "Give it back",
      decline: "Keep it",
    ) {
      await Server.outcomes.give_back(@decision.seen)
    }
  }

  <button on.click={give_back()}>{label}</button>
}
