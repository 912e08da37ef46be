import test_tabs { css, open_tab, wait }
import ./fortnights { save_after, winning_days }
import ./page_steps { open_after, overwrite_save }

with test_tabs

test "the chronicle begins blank" {
  tab = open_tab("/")
  tab.click("Chronicle")
  expect tab.count(css(".blank")) == 1 and tab.is_disabled("Copy the text")
}

test "the chronicle records your own errands and what came of them, in order" {
  tab = open_after(3)
  tab.click("Chronicle")
  expect tab.texts(css(".stewardship")) == [
    "On that day, by the steward's hand, the bread was put to the fire, and came forth golden; and the toast was borne unto the Dining Room; and Lord Thrupp was summoned unto the Dining Room.",
    "On that day, by the steward's hand, the toy duck was raised to the dignity of Admiral; and Edmund was summoned unto the Bathroom.",
    "On that day, by the steward's hand, the cat was raised to the dignity of Master of the House; and the cat was borne unto the Kitchen; and the egg was anointed, and crowned with paper; and the boiled egg was borne unto the Dining Room.",
  ]
  expect tab.texts(css(".passage em"))[2..] == [
    "It was foretold: “The master of the house shall be carried out feet first.”",
    "It was foretold: “A crowned head shall be struck off at a blow before the master of the house.”",
  ]
  expect tab.count(css(".epilogue")) == 0
}

test "once the first week is won, the chronicle has its prophecies and epilogue, and can be copied" {
  tab = open_after(6, moves: winning_days[6])
  tab.click("Read the chronicle")
  expect tab.count(css(".passage")) == 12
  expect tab.count(css(".epilogue")) == 1
  tab.click("Copy the text")
  paragraphs = (tab.copied() else "").split_text("\n\n").list()
  expect paragraphs[1] == "Monday: The Golden One"
  expect paragraphs.sum(paragraph => paragraph.words().list().count(word => word == "shall")) == 13
  expect paragraphs.last() == annals.epilogue(:first)
  expect tab.is_visible("Copied.")
}

test "the chronicle shows what answered each phrase of the first week's prophecies" {
  tab = open_after(6, moves: winning_days[6])
  tab.click("Read the chronicle")
  for day, mishaps in [1, 1, 2, 2, 2, 1, 3] {
    for mishap in 0..mishaps {
      tab.click(
        css(".book section:nth-of-type({day + 1}) .passage:nth-of-type({mishap + 1}) summary")
      )
    }
  }

  expect tab.texts(css(".passage dd b")).join(", ")
    == [
      "the toast, slides off the table, butter side down, Lord Thrupp",
      "the toy duck, is swamped in the bath, Edmund",
      "the cat, is hauled out of the cream jug",
      "the boiled egg, is topped with a spoon, Lord Thrupp",
      "the candle, is blown out, the Nursery",
      "the toy duck, is stepped on, with a squeak, the Nursery, Edmund",
      "the toast, is cut into soldiers, the cat",
      "the sock, is stolen by a magpie, the cat",
      "the plum pudding, is lit with brandy, Edmund",
      "the plum pudding, is lit with brandy, the boiled egg",
      "the house of cards, is sneezed on, the Nursery, the cat",
      "the toast, is raised, to the family's health, the Dowager",
      "the toy duck, is planted with the tulips, the Dowager",
    ].join(", ")
}

test "bread that's carried before it's toasted is recorded as bread" {
  tab = open_after(0, moves: [:send(:toast, :dining), :chore(:toast_bread)])
  tab.click("Let fate run")
  wait(10s)
  tab.press("escape")
  tab.click("Chronicle")
  expect tab.texts(css(".stewardship")) == [
    "On that day, by the steward's hand, the bread was borne unto the Dining Room; and the bread was put to the fire, and came forth golden.",
  ]
}

test "an open chronicle follows another tab back to an earlier morning" {
  tab = open_after(9)
  tab.click("Chronicle")
  records = tab.texts(css(".stewardship"))
  overwrite_save(tab, save_after(2))
  expect records.size == 9 and tab.texts(css(".stewardship")) == records[..2]
}
