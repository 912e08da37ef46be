import json
import test_tabs { BrowserTab, css, open_blank_tab }
import ./day { Move }
import ./helpers { knots, open_after, winning_days }

with test_tabs

test "one move on Sunday that can't be played again doesn't cost the six days before it" {
  tab = open_after(6, moves: [:honor(:figure(:cards)), :send(:uncle, :attic)])
  expect tab.texts(css("dialog h2")) == ["Some pages are spoiled"]
  tab.click("Go on from there")
  expect tab.texts(css("[aria-current]")) == ["Sun"] and tab.is_visible("5 errands left")
}

fn open_saved(text: Str) -> BrowserTab {
  tab = open_blank_tab()
  tab.store(:local, "week", text)
  tab.visit("/")
  tab
}

type Damage = refused_move | day_cut_short

test "wherever a save is damaged, you're told, and all that came before is kept" {
  set_time_limit(2m)
  (day, is_late, damage) = (each(0..7), each(false, true), each(Damage.all))
  moves = winning_days[day]
  sound_moves = moves[..if is_late { moves.size - 1 } else { 0 }]
  rest: List<Move> = match damage {
    :refused_move => [Move.send(:cornerstone, :attic)] + moves[sound_moves.size..]
    :day_cut_short => []
  }

  text = json.encode(winning_days[..day] + [sound_moves + rest] + winning_days[day + 1..] + [[]])
  tab = open_saved(text)
  expect tab.texts(css("dialog h2")) == ["Some pages are spoiled"]
  expect tab.stored(:local, "week") == text

  tab.click("Go on from there")
  expect tab.stored(:local, "week") == json.encode(winning_days[..day] + [copy sound_moves])
  expect tab.stored(:local, "week.unread") == text
  tab.reload()
  expect tab.count(css("dialog")) == 0
}

test "a save that isn't a list of moves begins at Monday, once you've been told" {
  tab = open_saved(each("", "[[", "7", `[["dance"]]`))
  expect tab.texts(css("dialog h2")) == ["Some pages are spoiled"]
  tab.press("escape")
  expect tab.count(css("dialog")) == 0 and knots(tab) == ["6"]
}

test "you can go on from a spoiled save even if nothing can be saved" {
  tab = open_after(2, moves: [:send(:cornerstone, :attic)])
  tab.set_storage_full(true)
  tab.click("Go on from there")
  expect tab.count(css("dialog")) == 0 and tab.texts(css("[aria-current]")) == ["Wed"]
}
