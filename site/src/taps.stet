// Notices a double tap or click, whose first half can put a button under the second. A button that
// tears out a day checks `is_repeat`, since Stet only drops a repeat that's very quick.

const window_ms = 1000.0

// How far a finger may stray and still be on the same spot, in screen pixels.
const spread = 40.0

data Tap { x: F64, y: F64, ended_ms: F64 }

var last_tap: Tap? = none
var is_press_a_repeat = false

pub fn note_press(event: PointerEvent) {
  @is_press_a_repeat = @last_tap is some(tap)
    and event.time_stamp - tap.ended_ms <= window_ms
    and (event.client_x - tap.x).hypot(event.client_y - tap.y) <= spread
}

pub fn note_release(event: PointerEvent) {
  @last_tap = Tap { x: event.client_x, y: event.client_y, ended_ms: event.time_stamp }
}

// A click that a key makes has no count, and is never a repeat.
pub fn is_repeat(click: PointerEvent) -> Bool { click.click_count > 0 and @is_press_a_repeat }
