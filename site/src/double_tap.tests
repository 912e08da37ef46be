// Two taps on one spot never tear out a day, whatever the first has put under the second.
import test_tabs { BrowserTab, css, wait }
import ./helpers { open_on_phone_after }

with test_tabs

type Pointer = mouse | finger

// Taps or clicks a point of the window, which has to be on the target.
fn tap_at(tab: BrowserTab, pointer: Pointer, target: Str, x: F64, y: F64) {
  box = tab.bounding_box(target)
  match pointer {
    :mouse => {
      tab.point_at(target, x - box.x, y - box.y)
      tab.pointer_down()
      tab.pointer_up()
    }
    :finger => {
      tab.finger_down(target, x - box.x, y - box.y)
      tab.finger_up()
    }
  }
}

test "two taps on Return don't tear out the fortnight, but one that comes after reading does" {
  set_time_limit(2m)
  (pointer, gap) = (each(Pointer.all), each(100ms, 350ms, 500ms, 900ms))
  (ask, agree) = ("Return to last Monday morning", "Tear out the pages")
  tab = open_on_phone_after(13)
  tab.set_frame_rate(4)
  saved = tab.stored(:local, "week")
  tab.click("Chronicle")
  tab.scroll_by(css("dialog"), 0, tab.bounding_box(ask).y + 10.0 - 470.0)

  tap_at(tab, pointer, ask, 280, 470)
  wait(gap)
  tap_at(tab, pointer, agree, 280, 470)
  expect tab.stored(:local, "week") == saved
  expect tab.texts(css(".week, [aria-current]")) == ["Second week", "Sun"]

  tab.click("Cancel")
  tap_at(tab, pointer, ask, 280, 470)
  wait(2s)
  tap_at(tab, pointer, agree, 280, 470)
  expect tab.stored(:local, "week") == "[[]]"
  expect tab.texts(css(".week, [aria-current]")) == ["First week", "Mon"]
}
