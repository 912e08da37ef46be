// Pressing, dragging and letting go, by a mouse or by a finger.
import test_tabs { BrowserTab, css }
import ./house { Room }

pub type Pointer = mouse | finger

// The point is measured from the target's corner.
pub fn press_at(tab: BrowserTab, pointer: Pointer, target: Str, x: F64, y: F64) {
  match pointer {
    :mouse => {
      tab.point_at(target, x, y)
      tab.pointer_down()
    }
    :finger => tab.finger_down(target, x, y)
  }
}

pub fn press_figure(tab: BrowserTab, pointer: Pointer, figure: Str) {
  target = css("[data-figure={figure}]")
  box = tab.bounding_box(target)
  press_at(tab, pointer, target, box.width / 2.0, box.height / 2.0)
}

// Moves to the top of a room, where nobody stands.
pub fn move_over(tab: BrowserTab, pointer: Pointer, room: Room) {
  wallpaper = css(".room[data-room={room.name}] .wallpaper")
  match pointer {
    :mouse => tab.point_at(wallpaper, 10, 10)
    :finger => tab.finger_move(wallpaper, 10, 10)
  }
}

pub fn let_go(tab: BrowserTab, pointer: Pointer) {
  match pointer {
    :mouse => tab.pointer_up()
    :finger => tab.finger_up()
  }
}

// Drags a figure over a room, and doesn't let go.
pub fn lift(tab: BrowserTab, pointer: Pointer, figure: Str, room: Room) {
  press_figure(tab, pointer, figure)
  move_over(tab, pointer, room)
}

pub fn drag_to(tab: BrowserTab, pointer: Pointer, figure: Str, room: Room) {
  lift(tab, pointer, figure, room)
  let_go(tab, pointer)
}
