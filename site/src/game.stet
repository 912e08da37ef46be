// The page's state. The game itself is one saved Saga, and the rest is how it's being shown.
import ./cast { Figure }
import ./day { Move }
import ./house { Room }
import ./marks { Weekday }
import ./pace
import ./prophecy { Prophecy }
import ./save { saved_game }
import ./wreaths { is_cleared }

live save = saved_game(on.outside_change: clear_the_table())
pub live saga = @save.saga
pub live is_spoiled = @save.is_spoiled

pub live day = pace.interlude else @saga.today.day

// The figure that has been picked up.
pub var held: Figure? = none

// The move that the pointer or the focus is on, and what would come of it.
var intent: Move? = none
pub live forecast = if @intent is some(move) { @saga.today.day.arranged(move) } else { none }

// The prophecy that's being pointed at. Picking up a figure, or making a move, puts an end to that.
var traced: Prophecy? = none

// The nearest grim reading and the nearest harmless one: of the traced prophecy, or else of all.
pub live drawn_readings = if @day.outcome() == :unsettled {
  @day.household.rivals(
    if @traced is some(prophecy) and @day.household.pending.has(prophecy) { @traced } else { none }
  )
} else {
  []
}

pub fn permits(move: Move) -> Bool { @saga.today.day.permits(move) }

pub fn trace_prophecy(prophecy: Prophecy?) { @traced = prophecy }

pub fn consider(move: Move?) { @intent = move }

pub fn hold(figure: Figure?) {
  // This goes by fate's answer, since the interlude can still show what that has cleared away.
  if figure is some(picked) and is_cleared(picked, @saga.today.day) { return }
  let_fate_run.stop()
  if figure is not none { @traced = none }
  @held = figure
  @intent = none
}

// Sends whoever is held to a room, or just puts them down if they can't go.
pub fn send_to(room: Room) {
  if @held is some(figure) { make(:send(figure, room)) }
  hold(none)
}

pub fn make(move: Move) {
  let_fate_run.stop()
  @traced = none
  _ = take_turn(move)
}

// Returns true if the move was made and nothing came to pass.
fn take_turn(move: Move) -> Bool {
  if pace.is_verdict_due or @is_spoiled { return false }
  arranged = @saga.today.day.arranged(move)
  answer = @save.change(it => it.play(move)) else return false
  @held = none
  @intent = none
  pace.show_turn(move, arranged, answer)
  not pace.is_verdict_due
}

// Waits, step after step, until something comes to pass or you step in.
pub action let_fate_run() {
  skip if running

  @traced = none
  while take_turn(:wait) { await sleep(pace.beat) }
}

pub fn take_back() {
  clear_the_table()
  @save.change(it => it.take_back())
}

pub fn return_to(weekday: Weekday) {
  clear_the_table()
  @save.change(it => it.return_to(weekday))
}

pub fn go_to_bed() {
  clear_the_table()
  _ = @save.change(it => it.sleep())
}

pub fn recover() {
  clear_the_table()
  @save.recover()
}

fn clear_the_table() {
  pace.end_interlude()
  hold(none)
  pace.dismiss_verdict()
  @traced = none
}
