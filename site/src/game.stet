// The page's state. The game itself is one saved Saga, and the rest is how it's being shown.
import ./cast { Figure }
import ./day { Day, Move }
import ./house { Room }
import ./marks { Weekday }
import ./mishaps { Mishap }
import ./prophecy { Prophecy }
import ./save { saved_game }
import ./sound
import ./wreaths { is_cleared }

// Long enough to see one move finish before the next begins.
const beat = 700ms

live save = saved_game(on.outside_change: clear_the_table())
pub live saga = @save.saga
pub live is_spoiled = @save.is_spoiled

// For a beat after an errand, the day is shown as it stood before fate answered. The answer has
// already been saved, so nothing depends on the beat's running its course.
pub var interlude: Day? = none
pub live day = @interlude else @saga.today.day

// What has just come to pass. No move can be made until it has been shown and dismissed.
var unacknowledged: Mishap? = none
pub live verdict = if @interlude is none { @unacknowledged } else { none }

// The figure that has been picked up.
pub var held: Figure? = none

// The move that the pointer or the focus is on, and what would come of it.
var intent: Move? = none
pub live forecast = if @intent is some(move) { @saga.today.day.arranged(move) } else { none }

// The prophecy that's being pointed at. Picking up a figure, or making a move, puts an end to that.
var traced: Prophecy? = none

// The nearest grim reading and the nearest harmless one: of the traced prophecy, or else of all.
pub live drawn_readings = if @day.outcome() == :unsettled {
  @day.household.rivals(
    if @traced is some(prophecy) and @day.household.pending.has(prophecy) { @traced } else { none }
  )
} else {
  []
}

pub fn permits(move: Move) -> Bool { @saga.today.day.permits(move) }

pub fn trace_prophecy(prophecy: Prophecy?) { @traced = prophecy }

pub fn consider(move: Move?) { @intent = move }

pub fn hold(figure: Figure?) {
  // This goes by fate's answer, since the interlude can still show what that has cleared away.
  if figure is some(picked) and is_cleared(picked, @saga.today.day) { return }
  let_fate_run.stop()
  if figure is not none { @traced = none }
  @held = figure
  @intent = none
}

// Sends whoever is held to a room, or just puts them down if they can't go.
pub fn send_to(room: Room) {
  if @held is some(figure) { make(:send(figure, room)) }
  hold(none)
}

pub fn make(move: Move) {
  let_fate_run.stop()
  @traced = none
  _ = take_turn(move)
}

// Returns true if the move was made and nothing came to pass.
fn take_turn(move: Move) -> Bool {
  if @unacknowledged is not none or @is_spoiled { return false }
  arranged = @saga.today.day.arranged(move)
  answer = @save.change(it => it.play(move)) else return false
  @held = none
  @intent = none
  if move == :wait {
    end_interlude()
    sound.announce(answer, 0s)
  } else {
    linger_on(arranged)
    sound.ring_bell()
    sound.announce(answer, beat)
  }

  if answer.step == :strike { @unacknowledged = answer.reading.event.mishap }
  @unacknowledged is none
}

action linger_on(arranged: Day?) {
  restart if running

  @interlude = arranged
  await sleep(beat)
  @interlude = none
}

fn end_interlude() {
  linger_on.stop()
  @interlude = none
}

// Waits, step after step, until something comes to pass or you step in.
pub action let_fate_run() {
  skip if running

  @traced = none
  while take_turn(:wait) { await sleep(beat) }
}

pub fn dismiss_verdict() { @unacknowledged = none }

pub fn take_back() {
  clear_the_table()
  @save.change(it => it.take_back())
}

pub fn return_to(weekday: Weekday) {
  clear_the_table()
  @save.change(it => it.return_to(weekday))
}

pub fn go_to_bed() {
  clear_the_table()
  _ = @save.change(it => it.sleep())
}

pub fn recover() {
  clear_the_table()
  @save.recover()
}

fn clear_the_table() {
  end_interlude()
  hold(none)
  dismiss_verdict()
  @traced = none
}
