// The leaves that stop play: a match, shown phrase by phrase, or word of a spoiled save.
import widgets/dialog
import ./annals { passage_of }
import ./art/tableau { Tableau }
import ./game
import ./mishaps { Mishap }
import ./scroll { Glosses }
import ./ways { BeginAgain, Onward }
import ./wording { describe_legacy }

pub view Verdict(mishap: Mishap) {
  passage = passage_of(mishap, game.day)
  matches = passage.matches
  title = if mishap.is_grim {
    "Fate has its way"
  } else if matches.size > 1 {
    "Two prophecies at a stroke"
  } else {
    "The prophecy is discharged"
  }

  <dialog.AlertDialog aria-label={title} class="verdict" on.close={game.dismiss_verdict()}>
    // No button starts with the focus, since the next key may have been meant for "Wait a step".
    <div class="leaf parchment" class.grim={mishap.is_grim} tabindex="-1" autofocus>
      <h2>{title}</h2>
      <Tableau matches={matches}/>
      <p class="account">{passage.account()}</p>
      for found in matches key found.prophecy {
        <div class="proof">
          <Glosses found={found} weekday={game.day.weekday}/>
          if describe_legacy(found) is some(legacy) { <p class="legacy">{legacy}</p> }
        </div>
      }
      <footer><Choices/></footer>
    </div>
  </dialog.AlertDialog>
}

view Choices() {
  day = game.day

  match day.outcome() {
    :doomed => {
      if game.saga.today.has_errand() {
        <button on.click={game.take_back()}>"Take back the last errand"</button>
      }
      <BeginAgain/>
    }
    :unsettled => <button class="primary" on.click={game.dismiss_verdict()}>
      "{day.household.pending.size.with_noun("prophecy", "prophecies")} to go"
    </button>
    :won => <Onward/>
  }
}

// Says that the saved game can't be loaded. It's modal, so that no move can replace the save first.
pub view Spoiled() {
  title = "Some pages are spoiled"

  <dialog.AlertDialog aria-label={title} on.close={game.salvage_game()}>
    <div class="leaf parchment" tabindex="-1" autofocus>
      <h2>{title}</h2>
      <p class="account">
        "Your saved week can't all be read. Perhaps the game has changed since you played it. Everything before the first spoiled page will be kept."
      </p>
      <footer>
        <button class="primary" on.click={game.salvage_game()}>"Go on from there"</button>
      </footer>
    </div>
  </dialog.AlertDialog>
}
