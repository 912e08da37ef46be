// The chronicle's text, written from the turns that were really played.
import ./day { Day, Move }
import ./lore { eulogy, heading }
import ./marks { Week, Weekday }
import ./mishaps { Mishap }
import ./mornings { Chore }
import ./prophecy { Match }
import ./saga { Chapter, Saga }
import ./wording { bearer_name, describe_mishap, name_of, recital }

pub const title = "The Chronicle of the House of Thrupp"

pub table epilogue(week: Week) -> Str {
  :first  => "Thus in seven days were thirteen dooms pronounced upon the House of Thrupp, and all thirteen came to pass, to the letter. And the family, being asked, said that it had been rather a dull week."
  :second => "Thus were thirteen dooms more pronounced, and not one word of them failed. And Fate, having labored a fortnight and slain chiefly groceries, went away to trouble the neighbors. And on the fifteenth day the steward rested, and had porridge."
}

// The chronicle has two of each day, so it tells them apart.
pub fn dateline(weekday: Weekday) -> Text {
  if weekday.week == :first { weekday.title } else { "The second {weekday.title}" }
}

// One mishap, and every prophecy that it fulfilled.
pub data Passage { key mishap: Mishap, matches: List<Match> }

pub fn passage_of(mishap: Mishap, day: Day) -> Passage {
  claim every found: Match {
    result.matches.has(found) == (day.matches.has(found) and found.event.mishap == mishap)
  }

  Passage { mishap, matches: day.matches.filter(found => found.event.mishap == mishap) }
}

pub fn passages(chapter: Chapter) -> List<Passage> {
  // No match is left out, and there's no passage without one.
  claim every found in chapter.day.matches { result.any(passage => passage.matches.has(found)) }
  claim every passage in result { not passage.matches.is_empty() }

  chapter.day.household.spent.map(mishap => passage_of(mishap, chapter.day))
}

pub fn Passage.foretelling(self) -> Text {
  "It was foretold: " + @matches.map(found => "“{recital(found.prophecy)}”").join(" And also: ")
}

pub fn Passage.account(self) -> Text {
  eulogy(@mishap)
    else "{describe_mishap(@mishap, @matches[0].ledger)}. The blinds are drawn at Nether Fretting."
}

table solemnized(chore: Chore) -> Str {
  :toast_bread      => "the bread was put to the fire, and came forth golden"
  :crown_egg        => "the egg was anointed, and crowned with paper"
  :crown_rose       => "the rose was anointed, and crowned with paper"
  :sugar_souffle    => "a great whiteness of sugar descended on the soufflé"
  :flour_concertina => "the concertina was visited with flour"
  :peg_sock         => "the sock was set at the uttermost end of the line"
  :date_pudding     => "the pudding was found to be ancient of days"
  :pierce_cheese    => "the cheese was pierced with a knitting needle, and was sanctified"
  :snag_sock        => "the sock went among thorns, and came out holy"
  :crown_cheese     => "the cheese was anointed, and crowned with paper, and became big"
}

// `day` is as it stood before the move, so everyone has the name that they had then.
fn record_of(move: Move, day: Day) -> Text? {
  ledger = day.household.ledger
  match move {
    :send(figure, room) => "{name_of(figure, ledger)} was {if figure.kind == :family { "summoned" } else { "borne" }} unto the {room.title}"
    :chore(chore) => solemnized(chore)
    :honor(:room(room)) => "the {room.title} was ceded to France in perpetuity"
    :honor(bearer) => "{bearer_name(bearer, ledger)} was raised to the dignity of {(day.honor else panic("there's a title to bestow")).label}"
    :wait => none
  }
}

// The errands of one of the saga's days, in order.
pub fn stewardship(chapter: Chapter, saga: Saga) -> Text {
  var day = saga.at_dawn(chapter.day.weekday), records = List<Text>()
  for move in chapter.moves() {
    if record_of(move, day) is some(record) { records.push(record) }
    _ = day.play(move) else panic("the move has been played before")
  }

  if records.is_empty() { return "The steward did nothing, and did it gravely." }
  "On that day, by the steward's hand, {records.join("; and ")}."
}

// The days on which something has come to pass.
pub fn recorded(saga: Saga) -> List<Chapter> {
  claim every chapter in saga.past + [saga.today] {
    if not chapter.day.matches.is_empty() { result.any(kept => identical(kept, chapter)) }
  }

  saga.chapters().filter(chapter => not chapter.day.matches.is_empty())
}

pub fn as_plain_text(saga: Saga) -> Text {
  var paragraphs: List<Text> = [title]
  for chapter in recorded(saga) {
    paragraphs.push("{dateline(chapter.day.weekday)}: {heading(chapter.day.weekday)}")
    paragraphs.push(stewardship(chapter, saga))
    for passage in passages(chapter) {
      paragraphs.push("{passage.foretelling()} {passage.account()}")
    }

    if chapter.completes_week() { paragraphs.push(epilogue(chapter.day.weekday.week)) }
  }

  paragraphs.join("\n\n")
}
