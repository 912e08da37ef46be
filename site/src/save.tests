import json
import test_tabs { css, open_tab, wait }
import ./day { Move }
import ./fortnights { save_after, winning_days }
import ./page_steps { knots, open_after, open_page, order, overwrite_save, pick_up, save_in }

with test_tabs

test "two tabs play the same game, and a reload keeps it" {
  (first, second) = (open_tab("/"), open_tab("/"))
  pick_up(second, "toast")
  order(first, "toast", "Have it toasted, in the Kitchen")
  expect knots(second) == ["5", "7"] and second.count(css(".hand")) == 0
  second.click("Let fate run")
  first.click("Take back")
  wait(5s)
  first.reload()
  expect knots(first) == ["6"] and knots(second) == ["6"]
}

test "one move on Sunday that can't be played again doesn't cost the six days before it" {
  tab = open_after(6, moves: [:honor(:figure(:cards)), :send(:uncle, :attic)])
  expect tab.texts(css("dialog h2")) == ["Some pages are spoiled"]
  tab.click("Go on from there")
  expect tab.texts(css("[aria-current]")) == ["Sun"] and tab.is_visible("5 errands left")
}

type Damage = refused_move | day_cut_short

test "wherever a save is damaged, you're told, and all that came before is kept" {
  set_time_limit(2m)
  (day, is_late, damage) = (each(0, 1, 2, 3, 4, 5, 6, 7, 13), each(false, true), each(Damage.all))
  moves = winning_days[day]
  sound_moves = moves[..if is_late { moves.size - 1 } else { 0 }]
  rest: List<Move> = match damage {
    :refused_move => [Move.send(:cornerstone, :attic)] + moves[sound_moves.size..]
    :day_cut_short => []
  }

  text = json.encode(winning_days[..day] + [sound_moves + rest] + winning_days[day + 1..] + [[]])
  tab = open_page(save: text, is_muted: true)
  expect tab.texts(css("dialog h2")) == ["Some pages are spoiled"]
  expect save_in(tab) == text

  tab.click("Go on from there")
  tab.click("Wait a step")
  expect save_in(tab) == save_after(day, moves: sound_moves + [:wait])
  expect tab.stored(:local, "week.unread") == text
  tab.reload()
  expect tab.count(css("dialog")) == 0
}

test "a save whose first move breaks the rules begins at Monday" {
  tab = open_after(0, moves: [:send(:cat, :attic)])
  tab.click("Go on from there")
  expect knots(tab) == ["6"] and tab.is_visible("4 errands left")
}

test "a save with nothing usable at its start begins at Monday, once you've been told" {
  text = each("", "[[", "7", "nonsense", `[["dance"]]`)
  tab = open_page(save: text, is_muted: true)
  expect tab.texts(css("dialog h2")) == ["Some pages are spoiled"]
  tab.press("escape")
  expect tab.count(css("dialog")) == 0 and knots(tab) == ["6"]
  tab.click("Wait a step")
  expect tab.stored(:local, "week.unread") == text
}

// The usual fortnight, as far as the second Sunday's morning.
fn fortnight() -> Text { save_after(13) }

test "a save that has lost its last character costs nothing" {
  text = fortnight()
  tab = open_page(save: text[..text.size - 1], is_muted: true)
  expect tab.texts(css("dialog h2")) == ["Some pages are spoiled"]
  tab.click("Go on from there")
  expect tab.texts(css(".week, [aria-current]")) == ["Second week", "Sun"]
  expect tab.is_visible("5 errands left") and knots(tab) == ["4", "5"]
}

test "a kettle in the teapot's place costs only what came after the teapot was first named" {
  text = fortnight().replace("teapot", "kettle")
  tab = open_page(save: text, is_muted: true)
  expect save_in(tab) == text
  tab.click("Go on from there")
  expect tab.stored(:local, "week.unread") == text
  for _ in 0..2 {
    expect tab.count(css("dialog")) == 0
    expect tab.texts(css(".week, [aria-current]")) == ["Second week", "Fri"]
    expect tab.is_visible("3 errands left") and knots(tab) == ["4", "1"]
    expect tab.texts(css(".bestowals li")) == [
      "The toast: Golden · Fallen",
      "The toy duck: Admiral",
      "The cat: Master of the House · Departed · In mourning",
      "The boiled egg: Crowned",
      "The Nursery: Foreign soil",
      "The sock: Last of the line",
      "The plum pudding: The eldest · Master of the House",
      "The house of cards: House of Thrupp",
      "The cheese: Holy",
    ]
    tab.reload()
  }

  expect save_in(tab) == save_after(11, moves: [:send(:sock, :bathroom), :wait])
}

test "a save that's cut off in the middle of a move costs only that move" {
  text = json.encode([winning_days[0], winning_days[1][..2]])
  tab = open_page(save: text.cut_text("room").0, is_muted: true)
  tab.click("Go on from there")
  expect tab.texts(css("[aria-current]")) == ["Tue"]
  expect tab.count(css("[data-figure=duck] [data-mark=admiral]")) == 1
  expect tab.is_visible("2 errands left") and knots(tab) == ["5", "7"]
}

test "a comma that's missing between two days leaves the earlier one won" {
  wednesday = json.encode(winning_days[2])
  tab = open_page(save: save_after(3).replace(",{wednesday}", wednesday))
  tab.click("Go on from there")
  expect tab.texts(css("[aria-current]")) == ["Tue"] and tab.is_visible("1 errand left")
  expect tab.texts(css(".wreath")) == ["duck"]
  expect tab.texts(css(".evening p")) == ["Every word has come true, and nobody noticed."]

  tab.click("On to Wednesday")
  expect tab.is_visible("5 errands left") and tab.texts(css(".grim .knot text")) == ["5"]
}

test "a fifteenth day costs none of the fourteen" {
  tab = open_after(14)
  expect tab.texts(css("dialog h2")) == ["Some pages are spoiled"]
  tab.click("Go on from there")
  expect tab.texts(css(".week, [aria-current]")) == ["Second week", "Sun"]
  expect tab.is_visible("1 errand left")
  expect tab.texts(css(".evening button")) == ["Read the chronicle"]
}

test "you can go on from a spoiled save even if nothing can be saved" {
  tab = open_after(2, moves: [:send(:cornerstone, :attic)])
  tab.set_storage_full(true)
  tab.click("Go on from there")
  tab.click("Wait a step")
  expect tab.count(css("dialog")) == 0 and tab.texts(css("[aria-current]")) == ["Wed"]
}

test "you're told each time that another tab leaves a save that this one can't read" {
  tab = open_after(0)
  for day in [2, 4] {
    overwrite_save(tab, save_after(day, moves: [:send(:cornerstone, :attic)]))
    tab.click("Go on from there")
    expect tab.count(css(".day.past")) == day
  }
}

test "fate stops when the save is spoiled, and a game that's open outlasts nonsense" {
  tab = open_after(2)
  tab.click("Let fate run")
  overwrite_save(tab, "nonsense")
  wait(10s)
  expect save_in(tab) == "nonsense"
  tab.click("Go on from there")
  tab.click("Wait a step")
  expect save_in(tab) == save_after(2, moves: [:wait, :wait])
}

type Opening = no_save | sound_save | salvaged | mended_by_another_tab

test "however a page came by its game, that game outlasts a save that's then cut short" {
  set_time_limit(2m)
  opening = each(Opening.all)
  days_won = if opening == :no_save { 0 } else { 2 }
  sound = save_after(days_won)
  save: Text? = match opening {
    :no_save => none
    :sound_save => sound
    :salvaged | :mended_by_another_tab => save_after(2, moves: [:send(:cornerstone, :attic)])
  }

  tab = open_page(save: save, is_muted: true)
  if opening == :salvaged { tab.click("Go on from there") }
  if opening == :mended_by_another_tab { overwrite_save(tab, sound) }

  cut_short = fortnight()[..200]
  overwrite_save(tab, cut_short)
  tab.click("Go on from there")
  expect save_in(tab) == cut_short
  tab.click("Wait a step")
  expect save_in(tab) == save_after(days_won, moves: [:wait])
}

test "a verdict doesn't outlast the game that it was part of" {
  tab = open_after(0, moves: winning_days[0][..3])
  tab.click("Wait a step")
  overwrite_save(tab, `[["wait"], []]`)
  tab.click("Go on from there")
  expect tab.count(css("dialog")) == 0 and knots(tab) == ["5"]
}
