// What has just come to pass, with each match shown phrase by phrase.
import widgets/dialog
import ./annals { passage_of }
import ./art/tableau { Tableau }
import ./game
import ./leaf { Account, Leaf }
import ./mishaps { Mishap }
import ./pace
import ./scroll { Glosses }
import ./ways { BeginAgain, Onward }
import ./wording { describe_legacy }

pub view Verdict(mishap: Mishap) {
  passage = passage_of(mishap, game.day)
  matches = passage.matches
  title = if mishap.is_grim {
    "Fate has its way"
  } else if matches.size > 1 {
    "Two prophecies at a stroke"
  } else {
    "The prophecy is discharged"
  }

  <dialog.AlertDialog aria-label={title} class="verdict" on.close={pace.dismiss_verdict()}>
    <Leaf title={title} is_grim={mishap.is_grim}>
      view choices() { <Choices/> }
      <Tableau matches={matches}/>
      <Account>{passage.account()}</Account>
      for found in matches key found.prophecy {
        <div class="proof">
          <Glosses found={found} weekday={game.day.weekday}/>
          if describe_legacy(found) is some(legacy) { <p class="legacy">{legacy}</p> }
        </div>
      }
    </Leaf>
  </dialog.AlertDialog>
}

view Choices() {
  day = game.day

  match day.outcome() {
    :doomed => {
      if game.saga.today.has_errand() {
        <button on.click={game.take_back()}>"Take back the last errand"</button>
      }
      <BeginAgain/>
    }
    :unsettled => <button class="primary" on.click={pace.dismiss_verdict()}>
      "{day.household.pending.size.with_noun("prophecy", "prophecies")} to go"
    </button>
    :won => <Onward/>
  }
}
