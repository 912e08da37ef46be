import test_tabs { css, open_tab, wait }
import ./house { Room }
import ./page_steps { knots, open_page, overwrite_save, pick_up, whereabouts_of }
import ./pointer_steps { Pointer, drag_to, let_go, lift, move_over }
import ./wording { whereabouts }

with test_tabs

test "dragging someone to a room forecasts the errand, and dropping sends them" {
  tab = open_tab("/")
  lift(tab, :mouse, "heir", :garden)
  expect tab.texts(css(".ticker"))
    == ["That would make it grim in 6. Fate would follow the red thread."]
  tab.pointer_up()
  wait(1s)
  expect whereabouts_of(tab, "heir") == "Edmund, in the Dining Room"
  expect tab.is_visible("3 errands left") and tab.count(css(".hand")) == 0

  pick_up(tab, "lord")
  expect tab.texts(css(".hand h3")) == ["Lord Thrupp"]
}

test "a drag that ends outside the house, or is escaped, sends nobody" {
  tab = open_tab("/")
  lift(tab, :mouse, "heir", :garden)
  tab.point_at(css(".dateline"), 20, 20)
  tab.pointer_up()
  wait(1s)
  lift(tab, :mouse, "heir", :garden)
  tab.press("escape")
  tab.pointer_up()
  wait(1s)
  expect whereabouts_of(tab, "heir") == "Edmund, in the Nursery"
  expect tab.is_visible("4 errands left") and knots(tab) == ["6"]
}

test "the keyboard can pick someone up and send them" {
  tab = open_tab("/")
  tab.press_in("Edmund, in the Nursery", "enter")
  tab.press_in("Send to the Attic", "enter")
  expect whereabouts_of(tab, "heir") == "Edmund, in the Attic"
}

test "a finger can drag someone to a room" {
  tab = open_page(device: :short_phone)
  drag_to(tab, :finger, "heir", :garden)
  expect whereabouts_of(tab, "heir") == "Edmund, in the Garden"
}

test "a drag in any direction, by any pointer, sends someone and leaves the page where it was" {
  set_time_limit(2m)
  (tab, pointer) = (open_page(device: :short_phone), each(Pointer.all))
  house = tab.bounding_box(css("#house"))
  for room in Room.all.filter(room => room != :nursery) {
    drag_to(tab, pointer, "heir", room)
    expect whereabouts_of(tab, "heir") == "Edmund, {whereabouts(room)}"
    expect tab.bounding_box(css("#house")) == house
    overwrite_save(tab, none)
    wait(1s)
  }
}

// The house can fill a phone's screen, so it mustn't take every touch.
test "a tap picks someone up, and a swipe that starts on nobody scrolls the page" {
  tab = open_page(device: :short_phone)
  tab.tap(css("[data-figure=heir]"))
  expect tab.texts(css(".hand h3")) == ["Edmund"]
  top = tab.bounding_box(css("#house")).y
  tab.finger_down(css("#house"), 400, 560)
  tab.finger_move(css("#house"), 400, 100)
  tab.finger_up()
  expect tab.bounding_box(css("#house")).y < top
}

test "a drag that has been escaped forecasts nothing more" {
  tab = open_tab("/")
  lift(tab, :mouse, "heir", :garden)
  tab.press("escape")
  move_over(tab, :mouse, :attic)
  expect tab.count(css(".forecast")) == 0
}

type Interruption = nothing | escape | other_tab

test "however a drag is interrupted, it forecasts an errand just when letting go runs one" {
  set_time_limit(2m)
  (tab, pointer, interruption) =
    (open_page(device: :short_phone), each(Pointer.all), each(Interruption.all))
  lift(tab, pointer, "heir", :garden)
  match interruption {
    :nothing => {}
    :escape => tab.press("escape")
    :other_tab => overwrite_save(tab, `[["wait"]]`)
  }

  move_over(tab, pointer, :attic)
  is_forecast = tab.count(css(".forecast")) == 1
  let_go(tab, pointer)
  expect is_forecast == (interruption == :nothing)
  expect is_forecast == (tab.texts(css(".errands .count")) == ["3 errands left"])
  expect tab.count(css(".hand, .forecast")) == 0
}
