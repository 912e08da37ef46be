// The question that's asked before a return to an earlier morning, since the days that follow are
// lost. `dialog.confirm` won't do, because it can't say which click agreed.
import widgets/dialog
import ./chronicle
import ./game
import ./marks { Weekday }
import ./taps
import ./wording { day_name }

var asked: Weekday? = none

pub fn turn_back_to(weekday: Weekday) {
  game.put_down()
  @asked = weekday
}

action tear_out_since(weekday: Weekday) {
  skip if running

  // The question closes before the chronicle does, so that each can hand the focus back.
  @asked = none
  await next_draw()
  chronicle.close()
  game.return_to(weekday)
}

pub view TurningBack() {
  weekday = @asked else return

  <dialog.AlertDialog
    class="confirm"
    aria-labelledby="question"
    aria-describedby="warning"
    on.close={@asked = none}
  >
    <h2 id="question">"Return to {day_name(weekday, game.day.weekday)} morning?"</h2>
    <p id="warning">
      "Everything since that morning will be torn out of the chronicle, titles and all."
    </p>
    <div class="confirm-buttons">
      <button on.click={@asked = none}>"Cancel"</button>
      <button class="danger" on.click={if not taps.is_repeat(event) { tear_out_since(weekday) }}>
        "Tear out the pages"
      </button>
    </div>
  </dialog.AlertDialog>
}
