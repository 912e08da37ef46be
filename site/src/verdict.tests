import test_tabs { BrowserTab, css, open_tab, wait }
import ./fortnights { winning_days }
import ./page_steps { knots, open_after, order, pick_up, wait_steps }

with test_tabs

// Each phrase in the dialog, and what it's matched with.
fn shown_match(tab: BrowserTab) -> List<Text> {
  answers = tab.texts(css("dialog dd b"))
  phrases = tab.texts(css("dialog dt"))
  List.filled_by(phrases.size, i => "{phrases[i]}: {answers[i]}")
}

test "a harmless match is shown phrase by phrase, and leads on to Tuesday" {
  tab = open_after(0, moves: winning_days[0][..3])
  tab.click("Let fate run")
  expect tab.texts(css("dialog h2")) == ["The prophecy is discharged"]
  expect shown_match(tab) == [
    "A golden one: the toast",
    "shall fall face down: slides off the table, butter side down",
    "before the master of the house: Lord Thrupp",
  ]
  expect tab.is_visible("Henceforth the toast is “one who has fallen.”")
  tab.click(css("dialog button", text: "On to Tuesday"))
  expect tab.texts(css(".dateline h2")) == ["Tuesday: For Those in Peril"]
  expect tab.count(css("dialog")) == 0 and tab.is_visible("3 errands left")
}

test "a grim match is shown, and the day can be begun again" {
  tab = open_tab("/")
  tab.click("Let fate run")
  wait(10s)
  expect tab.texts(css("dialog h2")) == ["Fate has its way"]
  expect shown_match(tab)[0] == "A golden one: Edmund"
  tab.press("escape")
  expect tab.is_visible("Fulfilled, alas") and tab.is_disabled("Wait a step")
  tab.click("Begin Monday again")
  expect knots(tab) == ["6"]
}

test "a doom by neglect is told in the verdict, the tray and the chronicle" {
  tab = open_tab("/")
  wait_steps(tab, 6)
  expect tab.texts(css("dialog .account"))
    == ["Edmund pitches down the great stairs. The blinds are drawn at Nether Fretting."]
  tab.press("escape")
  expect tab.texts(css(".evening p"))
    == ["Fate found the worse way. Happily, the ink is not yet dry."]
  tab.click("Chronicle")
  expect tab.texts(css(".book h3 small")) == ["Monday"]
  expect tab.texts(css(".stewardship")) == ["The steward did nothing, and did it gravely."]
}

test "the match stays on its scroll after a reload" {
  tab = open_after(0, moves: winning_days[0])
  expect tab.is_visible("Discharged") and tab.is_visible("On to Tuesday")
  expect tab.texts(css(".scroll dd small"))
    == ["you had it toasted on Monday", "in the Dining Room", "it says so on the deeds"]
  expect knots(tab) == []
}

test "a hasty second move can't skip a verdict" {
  tab = open_after(2, moves: winning_days[2][..3])
  pick_up(tab, "egg")
  tab.click("Cut it a paper crown, in the Nursery")
  tab.click("Wait a step")
  wait(1s)
  expect shown_match(tab) == [
    "The master of the house: the cat",
    "shall be carried out feet first: is hauled out of the cream jug",
  ]
  tab.click("1 prophecy to go")
  expect tab.count(css(".scroll .stamp")) == 1 and tab.count(css(".pending")) == 1
}

test "one pudding discharges two prophecies, if both witnesses are there" {
  tab = open_after(5, moves: winning_days[5][..4])
  order(tab, "egg", "Send to the Dining Room")
  expect tab.texts(css("dialog h2")) == ["Two prophecies at a stroke"]
  expect tab.count(css(".tableau .subject [data-mark=eldest]")) == 1
  expect tab.count(css(".tableau .witness")) == 2
  expect tab.count(css(".tableau .witness [data-mark=crowned]")) == 1
  expect tab.texts(css("dialog dd b")) == [
    "the plum pudding", "is lit with brandy", "Edmund", "the plum pudding", "is lit with brandy",
    "the boiled egg",
  ]
}

test "a pudding that burns too soon discharges one, and can't burn again" {
  tab = open_after(5, moves: winning_days[5][..4])
  tab.click("Wait a step")
  tab.click("1 prophecy to go")
  expect tab.texts(css(".pending dt"))[0] == "The master of the house"
  expect tab.is_visible("No harmless event fits every phrase yet.")
}

test "tapping Enter once too often on Wait neither hides the match nor begins the day again" {
  tab = open_after(0, moves: [:chore(:toast_bread)])
  tab.focus("Wait a step")
  for _ in 0..6 { tab.press("enter") }
  expect tab.texts(css("dialog h2")) == ["Fate has its way"]
  tab.click("Take back the last errand")
  expect knots(tab) == ["6"]
}
