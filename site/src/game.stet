// The game as the page shows it, and all that you can do to it. save.stet keeps it, pace.stet shows
// each turn, and attention.stet knows what you're holding and pointing at.
import ./attention
import ./cast { Figure }
import ./day { Move }
import ./house { Room }
import ./marks { Weekday }
import ./pace
import ./save { saved_game }
import ./wreaths { is_cleared }

live save = saved_game(on.outside_change: clear_the_table())
pub live saga = @save.saga
pub live is_spoiled = @save.is_spoiled

// Today as it's drawn, which can be a beat behind the saga.
pub live day = pace.interlude else @saga.today.day

// What would come of the move that you're considering.
pub live forecast = if attention.intent is some(move) {
  @saga.today.day.arranged(move)
} else {
  none
}

// The nearest grim reading and the nearest harmless one: of the prophecy that you're pointing at,
// or else of all.
pub live drawn_readings = if @day.outcome() == :unsettled {
  @day.household.rivals(
    if attention.pointed_at is some(prophecy) and @day.household.pending.has(prophecy) {
      prophecy
    } else {
      none
    }
  )
} else {
  []
}

pub live is_fate_running = keep_waiting.running

pub fn permits(move: Move) -> Bool { @saga.today.day.permits(move) }

// Every way of playing begins here. It stops fate's run and ends pointing, so that the house shows
// fate's own threads.
fn step_in() {
  stop_fate()
  attention.point_at(none)
}

pub fn pick_up(figure: Figure) {
  // This goes by fate's answer, since the interlude can still show what that has cleared away.
  if is_cleared(figure, @saga.today.day) { return }
  step_in()
  attention.hold(figure)
}

// This isn't playing, so you go on pointing.
pub fn put_down() {
  stop_fate()
  attention.hold(none)
}

// Sends whoever is held to a room, or just puts them down if they can't go.
pub fn send_to(room: Room) {
  if attention.held is some(figure) { make(:send(figure, room)) }
  put_down()
}

pub fn make(move: Move) {
  step_in()
  _ = take_turn(move)
}

// Waits, step after step, until something comes to pass or you step in.
pub fn let_fate_run() {
  step_in()
  keep_waiting()
}

pub fn stop_fate() { keep_waiting.stop() }

action keep_waiting() {
  skip if running

  while take_turn(:wait) { await sleep(pace.beat) }
}

// Returns true if the move was made and nothing came to pass.
fn take_turn(move: Move) -> Bool {
  if pace.is_verdict_due or @is_spoiled { return false }
  arranged = @saga.today.day.arranged(move)
  answer = @save.change(it => it.play(move)) else return false
  attention.hold(none)
  pace.show_turn(move, arranged, answer)
  not pace.is_verdict_due
}

pub fn take_back() {
  clear_the_table()
  @save.change(it => it.take_back())
}

pub fn return_to(weekday: Weekday) {
  clear_the_table()
  @save.change(it => it.return_to(weekday))
}

pub fn go_to_bed() {
  clear_the_table()
  _ = @save.change(it => it.sleep())
}

pub fn recover() {
  clear_the_table()
  @save.recover()
}

// Nothing that was being held or shown outlasts a jump to another point in the game.
fn clear_the_table() {
  step_in()
  attention.hold(none)
  pace.end_interlude()
  pace.dismiss_verdict()
}
