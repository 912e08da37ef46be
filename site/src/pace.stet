// Shows a turn at a pace that can be followed: your move, then fate's answer, then any verdict. The
// whole turn has already been saved, so nothing depends on this running its course.
import ./day { Answer, Day, Move }
import ./mishaps { Mishap }
import ./sound

// Long enough to see one move finish before the next begins.
pub const beat = 700ms

// For a beat after an errand, the day is shown as it stood before fate answered.
pub var interlude: Day? = none

// What has just come to pass. No move can be made until it has been shown and dismissed.
var unacknowledged: Mishap? = none
pub live is_verdict_due = @unacknowledged is not none
pub live verdict = if @interlude is none { @unacknowledged } else { none }

// `arranged` is the day as the move left it.
pub fn show_turn(move: Move, arranged: Day?, answer: Answer) {
  if move == :wait {
    end_interlude()
    sound.announce(answer, 0s)
  } else {
    linger_on(arranged)
    sound.ring_bell()
    sound.announce(answer, beat)
  }

  if answer.step == :strike { @unacknowledged = answer.reading.event.mishap }
}

action linger_on(arranged: Day?) {
  restart if running

  @interlude = arranged
  await sleep(beat)
  @interlude = none
}

pub fn end_interlude() {
  linger_on.stop()
  @interlude = none
}

pub fn dismiss_verdict() { @unacknowledged = none }
