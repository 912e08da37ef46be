// The buttons that lead back to today's morning, or onward. The verdict, the tray and Nanny share
// them. turning_back.stet has the way back to any morning, which asks first.
import ./chronicle
import ./game
import ./taps

// This can appear under a finger, so it ignores the second half of a double tap, unless the caller
// knows that the day has no errand to lose.
pub view BeginAgain(takes_any_tap: Bool = false) {
  weekday = game.day.weekday

  <button
    class="primary"
    on.click={if takes_any_tap or not taps.is_repeat(event) { game.return_to(weekday) }}
  >
    "Begin {weekday.title} again"
  </button>
}

// The ways on from a day that has been won.
pub view Onward() {
  tomorrow = game.saga.tomorrow()
  is_weeks_end = game.saga.today.completes_week()

  if is_weeks_end {
    <button class.primary={tomorrow is none} on.click={chronicle.open()}>
      "Read the chronicle"
    </button>
  }
  if tomorrow is some(weekday) {
    <button class="primary" on.click={game.go_to_bed()}>
      if is_weeks_end { "On to the second week" } else { "On to {weekday.title}" }
    </button>
  }
}
