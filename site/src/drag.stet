// Dragging a figure to a room. A press that hardly moves is left to be a click.
import browser
import page
import ./attention
import ./cast { Figure }
import ./day { Move }
import ./floor_plan { Point, room_at }
import ./game
import ./house { Room }
import ./wreaths { is_cleared }

// In screen pixels.
const slack = 8.0

data Press { figure: Figure, pointer: Int, x: F64, y: F64 }

var press: Press? = none

// Where the pressed figure has been dragged to. It's kept after the drop, until the click that
// follows has been ignored.
var point: Point? = none

// Where letting go would send the pressed figure. Escape can put it down while it's still pressed.
pub live target = if @press is some(start) and attention.held == start.figure {
  room_under(@point)
} else {
  none
}

// A figure that's cleared away while it's pressed never hears the pointer let go.
task release_what_is_cleared {
  run while @press is some(start) and is_cleared(start.figure, game.saga.today.day)

  cancel()
}

fn room_under(spot: Point?) -> Room? { room_at(try spot) }

pub fn position_of(figure: Figure) -> Point? {
  if @press?.figure == figure { @point } else { none }
}

pub fn begin(figure: Figure, event: PointerEvent) {
  if event.button != 0 { return }
  @press = Press { figure, pointer: event.id, x: event.client_x, y: event.client_y }
  @point = none
}

pub fn follow(event: PointerEvent) {
  start = @press else return
  if start.pointer != event.id { return }
  if @point is none {
    if (event.client_x - start.x).abs() + (event.client_y - start.y).abs() < slack { return }
    game.pick_up(start.figure)
    give_focus_to(start.figure)
  }

  house = page.rect("#house") else return
  scale = F64(floor_plan.width) / house.width
  @point = Point {
    x: ((event.client_x - house.x) * scale).to_int_clamped(-1, floor_plan.width),
    y: ((event.client_y - house.y) * scale).to_int_clamped(-1, floor_plan.height),
  }

  attention.consider(@target.map(room => Move.send(start.figure, room)))
}

// A mouse's press does this by itself, but a finger's drag doesn't. If the focus stayed on a
// scroll, a verdict would hand it back there, which counts as pointing at that prophecy again.
fn give_focus_to(figure: Figure) {
  if document.query_selector("[data-figure={figure.name}]")?.as<SVGElement>() is some(element) {
    element.focus(prevent_scroll: true)
  }
}

// If the figure can't go where it's dropped, it stays in hand, where the tray says why.
pub fn drop(event: PointerEvent) {
  start = @press else return
  if start.pointer != event.id { return }
  if @target is some(room) { game.make(:send(start.figure, room)) }
  cancel()
}

pub fn cancel() {
  @press = none
  attention.consider(none)
}

// Whether the click that has just come is only the end of a drag.
pub fn swallows_click() -> Bool { @point.take() is not none }
