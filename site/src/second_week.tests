// Going on to the second week, and back from it.
import test_tabs { BrowserTab, css, wait }
import ./annals
import ./fortnights { other_days, saga_of, save_after, winning_days }
import ./lore { eulogy }
import ./page_steps { open_after, open_page, pick_up, save_in }
import ./prophecy { Prophecy }
import ./wording { recital }

with test_tabs

// As the game wrote it when it had only one week.
const won_week = `[[{"chore":"toast_bread"},{"send":["toast","dining"]},{"send":["lord","dining"]},"wait"],[{"honor":{"figure":"duck"}},{"send":["heir","bathroom"]},"wait","wait","wait"],[{"honor":{"figure":"cat"}},"wait",{"send":["cat","kitchen"]},{"chore":"crown_egg"},{"send":["egg","dining"]},"wait","wait"],[{"honor":{"room":"nursery"}},"wait","wait",{"send":["heir","nursery"]},"wait","wait","wait"],[{"send":["cat","nursery"]},"wait","wait","wait",{"chore":"peg_sock"},{"send":["cat","garden"]},"wait"],[{"chore":"date_pudding"},{"send":["heir","dining"]},"wait",{"honor":{"figure":"pudding"}},{"send":["egg","dining"]}],[{"honor":{"figure":"cards"}},"wait","wait","wait",{"send":["toast","dining"]},"wait","wait","wait",{"send":["duck","garden"]},"wait","wait"]]`

fn row_of_days(tab: BrowserTab) -> Text { tab.texts(css("nav > *")).join(" ") }

test "an old save of a first week that's won leads on to the second" {
  tab = open_page(save: won_week)
  expect tab.count(css("dialog")) == 0
    and tab.texts(css(".evening p")) == [
      "Thirteen prophecies have come true to the letter, and the Thrupps have had a quiet week.",
    ]
  expect tab.texts(css(".evening button")) == ["Read the chronicle", "On to the second week"]
  expect row_of_days(tab) == "First week Mon Tue Wed Thu Fri Sat Sun"
  bestowals = tab.texts(css(".bestowals li"))

  tab.click("On to the second week")
  tab.reload()
  expect tab.texts(css(".dateline h2")) == ["Monday: Not in Front of the Pudding"]
  expect tab.texts(css(".week")) == ["Second week"] and tab.texts(css("[aria-current]")) == ["Mon"]
  expect tab.count(css(".day.past")) == 0
  expect tab.texts(css(".bestowals li")) == bestowals and bestowals.size == 8
}

test "a first Sunday that's unsettled or doomed doesn't lead on" {
  tab = open_after(6)
  expect not tab.is_visible("On to the second week")
  tab.click("Let fate run")
  wait(10s)
  expect tab.texts(css("dialog h2")) == ["Fate has its way"]
  expect not tab.is_visible("On to the second week")
  tab.press("escape")
  expect tab.texts(css(".evening button")) == ["Begin Sunday again"]
}

test "what was bestowed in the first week is dated from the second" {
  tab = open_after(7)
  pick_up(tab, "cat")
  expect tab.texts(css(".facts li")) == [
    "Master of the House (you signed over the deeds last Wednesday)",
    "Departed (it was carried out feet first last Wednesday)",
    "In mourning (ever since the tragedy last Friday)",
  ]
}

test "the chronicle keeps the first week's ending, and dates each match from its own day" {
  tab = open_after(7, moves: winning_days[7])
  tab.click("Chronicle")
  expect tab.texts(css(".book h3 small"))[6..] == ["Sunday", "The second Monday"]
  expect tab.texts(css(".book section:nth-of-type(7) + .epilogue")) == [annals.epilogue(:first)]
  for (chapter, date) in [(1, "on Monday"), (8, "last Monday")] {
    tab.click(css(".book section:nth-of-type({chapter}) summary"))
    expect tab.texts(css(".book section:nth-of-type({chapter}) dd small"))[0]
      == "you had it toasted {date}"
  }
}

test "the chronicle leads back to the first week, and the second is then gone" {
  tab = open_after(8)
  tab.click("Chronicle")
  tab.click("Return to last Saturday morning")
  tab.click("Tear out the pages")
  expect tab.texts(css(".week")) == ["First week"] and tab.texts(css("[aria-current]")) == ["Sat"]
  pick_up(tab, "pudding")
  expect tab.is_visible("Name it Master of the House") and tab.count(css(".facts .mark")) == 0
  expect save_in(tab) == save_after(5)
  tab.click("Chronicle")
  expect tab.texts(css(".book h3 small"))
    == ["Monday", "Tuesday", "Wednesday", "Thursday", "Friday"]
  expect tab.count(css(".epilogue")) == 0
}

test "the second Sunday is the last, and the chronicle then tells both weeks" {
  tab = open_after(13, moves: winning_days[13])
  expect row_of_days(tab) == "Second week Mon Tue Wed Thu Fri Sat Sun"
  expect tab.texts(css(".evening button")) == ["Read the chronicle"]
  tab.click("Read the chronicle")
  expect tab.count(css(".book section")) == 14 and tab.count(css(".passage")) == 25
  expect tab.texts(css(".epilogue")) == [annals.epilogue(:first), annals.epilogue(:second)]

  tab.click("Copy the text")
  paragraphs = (tab.copied() else "").split_text("\n\n").list()
  expect Prophecy.all.all(prophecy => paragraphs.any(it => it.contains(recital(prophecy))))
  expect Prophecy.all.size == 26
  between = paragraphs.find(annals.epilogue(:first)) else panic("the first week has its ending")
  expect paragraphs[between + 1] == "The second Monday: Not in Front of the Pudding"
  expect paragraphs.last() == annals.epilogue(:second)
}

test "the row of days leads back to a morning of the second week, and not of the first" {
  tab = open_after(10)
  expect tab.is_disabled("Replay Friday")
  tab.click("Replay Tuesday")
  tab.click("Tear out the pages")
  expect save_in(tab) == save_after(8)
}

test "what's bestowed in the second week is dated beside the first week's" {
  tab = open_after(11, fortnight: other_days)
  pick_up(tab, "sock")
  expect tab.texts(css(".facts .mark")) == [
    "Last of the line (you pegged it there last Friday)",
    "Holy (you made holes in it on Wednesday)",
  ]
  tab.click("Chronicle")
  expect tab.texts(css(".stewardship"))[9]
    == "On that day, by the steward's hand, the goose was borne unto the Attic; and the sock went among thorns, and came out holy; and the sock was borne unto the Attic."
}

test "after the second Monday, each harmless mishap has its scenery and account in the chronicle" {
  days = each(winning_days, other_days)
  tab = open_after(13, moves: days[13], fortnight: days)
  tab.click("Read the chronicle")
  for mishap in saga_of(days).chapters()[8..].flat_map(chapter => chapter.day.household.spent) {
    expect tab.count(css(".tableau[data-deed={mishap.deed.name}] .props > *")) > 0
    expect tab.has_text(
      css(".passage:has([data-deed={mishap.deed.name}])"),
      eulogy(mishap) else "no account",
    )
  }
}
