// Turns the rules' values into English.
import ./cast { Figure }
import ./day { Answer, Day, Move, legacy_left_by }
import ./fate { Household, Reading }
import ./house { Room }
import ./lore { gist, omens_of, provenance }
import ./marks { Bearer, Ledger, Mark, Weekday, birthright }
import ./mishaps { Mishap }
import ./prophecy { Event, Match, Phrase, Prophecy }

pub fn capitalized(text: Str) -> Text {
  first = text.first_bytes(1)
  first.upper_ascii() + text[first.size..]
}

fn is_bread(figure: Figure, ledger: Ledger) -> Bool {
  figure == :toast and not ledger.is_true(:figure(:toast), :golden)
}

pub fn name_of(figure: Figure, ledger: Ledger) -> Str {
  if is_bread(figure, ledger) { "the bread" } else { figure.title }
}

// A name that's short enough to go under a figure's feet.
pub fn caption(bearer: Bearer, ledger: Ledger) -> Str {
  match bearer {
    :room(room) => room.title
    :figure(figure) => if is_bread(figure, ledger) { "bread" } else { figure.caption }
  }
}

pub fn bearer_name(bearer: Bearer, ledger: Ledger) -> Text {
  match bearer {
    :figure(figure) => name_of(figure, ledger)
    :room(room) => "the {room.title}"
  }
}

pub fn whereabouts(room: Room) -> Text {
  if room == :landing { "on the Landing" } else { "in the {room.title}" }
}

pub fn words_of(phrase: Phrase) -> Text {
  match phrase {
    :subject(mark) => capitalized(mark.words)
    :deed(deed) => "shall {deed.words}"
    :place(mark) => "on {mark.words}"
    :witness(mark) => "before {mark.words}"
    :unseen(mark) => "unseen by {mark.words}"
  }
}

pub fn recital(prophecy: Prophecy) -> Text {
  prophecy.phrases().map(phrase => words_of(phrase)).join(" ") + "."
}

const numerals: List<Str> = ["I", "II", "III"]

// A day's prophecies are numbered as they were foretold that morning, unless there's only one.
pub fn numeral_of(prophecy: Prophecy, day: Day) -> Str? {
  if day.prophecies.size == 1 { return none }
  numerals[day.prophecies.find(prophecy) else panic("it's one of today's prophecies")]
}

// What today or an earlier day is called today.
pub fn day_name(weekday: Weekday, today: Weekday) -> Text {
  if weekday.week == today.week { weekday.title } else { "last {weekday.title}" }
}

// Why a mark is true of its bearer.
pub fn reason(bearer: Bearer, mark: Mark, ledger: Ledger, today: Weekday) -> Text {
  match ledger.date_of(bearer, mark) {
    some(weekday) if weekday.week == today.week => "{provenance(mark)} on {weekday.title}"
    some(weekday) => "{provenance(mark)} {day_name(weekday, today)}"
    none => birthright(bearer, mark) else panic("a mark is either bestowed or a birthright")
  }
}

pub fn describe_mishap(mishap: Mishap, ledger: Ledger) -> Text {
  "{capitalized(name_of(mishap.subject, ledger))} {gist(mishap)}"
}

pub fn describe_event(event: Event, ledger: Ledger) -> Text {
  seen = event.witness.map(witness => ", before {name_of(witness, ledger)}") else ""
  "{describe_mishap(event.mishap, ledger)}, {whereabouts(event.mishap.room)}{seen}."
}

// The sum that comes to a reading's steps, such as "2 doors for Edmund + 1 omen + the deed".
pub fn reckoning(reading: Reading, household: Household) -> Text {
  event = reading.event
  var terms = List<Text>()
  for walker in [some(event.mishap.subject), event.witness] {
    doors = household.doors(walker, event.mishap.room)
    if doors > 0 and walker is some(figure) {
      terms.push("{doors.with_noun("door", "doors")} for {name_of(figure, household.ledger)}")
    }
  }

  onlookers = household.onlookers(reading).size
  if onlookers > 0 { terms.push(onlookers.with_noun("onlooker", "onlookers")) }
  omens = household.omens_left(event.mishap)
  if omens > 0 { terms.push(omens.with_noun("omen", "omens")) }
  if terms.is_empty() { "only the deed is left" } else { terms.join(" + ") + " + the deed" }
}

pub fn describe_answer(answer: Answer, ledger: Ledger) -> Text {
  mishap = answer.reading.event.mishap
  match answer.step {
    :walk(figure, room) => "Fate draws {name_of(figure, ledger)} to the {room.title}."
    :show_out(figure, room) => "Fate shows {name_of(figure, ledger)} out to the {room.title}."
    :omen(number) => "An omen {whereabouts(mishap.room)}: {omens_of(mishap)[number]}"
    :strike => "{describe_mishap(mishap, ledger)}."
  }
}

// One phrase of a prophecy, with each thing that answered it and why that counts.
pub data Gloss { key words: Text, answers: List<(Text, Text)> }

// `weekday` is the day of the match.
pub fn glosses(found: Match, weekday: Weekday) -> List<Gloss> {
  found.prophecy.phrases()
    .map(phrase => Gloss { words: words_of(phrase), answers: answers_to(phrase, found, weekday) })
}

fn answers_to(phrase: Phrase, found: Match, weekday: Weekday) -> List<(Text, Text)> {
  (mishap, ledger) = (found.event.mishap, found.ledger)
  match phrase {
    :deed(_) => [(gist(mishap), whereabouts(mishap.room))]
    :subject(mark) | :place(mark) | :witness(mark) => {
      bearer = found.event.bearer_of(phrase) else panic("every phrase of a match is answered")
      [(bearer_name(bearer, ledger), reason(bearer, mark, ledger, weekday))]
    }
    :unseen(_) => found.alibis()
      .map(((figure, room)) => (bearer_name(:figure(figure), ledger), whereabouts(room)))
  }
}

pub fn describe_legacy(found: Match) -> Text? {
  (figure, mark) = try legacy_left_by(found)
  "Henceforth {name_of(figure, found.ledger)} is “{mark.words}.”"
}

// How the nearest readings would stand after a move, before fate's step.
pub fn describe_forecast(household: Household) -> Text {
  counts = household.rivals(none).map(reading => {
    "{if reading.is_grim() { "grim" } else { "harmless" }} in {household.steps(reading)}"
  })

  is_grim = household.favored()?.is_grim() else true
  "That would make it {counts.join(", ")}. Fate would follow the {if is_grim { "red" } else { "gold" }} thread."
}

// What to try next, for someone with nothing in hand.
pub fn guidance(day: Day) -> Text {
  household = day.household
  if household.favored()?.is_grim() == false {
    "Fate is following your gold thread. Let it run, unless there's more to arrange first."
  } else if day.errands_left == 0 {
    "Your errands are spent, and fate is on the red thread. Take one back, or watch."
  } else if household.nearest(none, false) is not none {
    "Fate follows the thread with fewer steps, and the red one in a tie. Send someone to another room to make the gold shorter, or the red longer."
  } else if day.weekday == :monday {
    room = household.rooms.get(:toast) else panic("the bread is at home all Monday")
    "The red thread is how fate means to do it. Offer it something else: begin by picking up the bread, {whereabouts(room)}."
  } else {
    "Pick up anyone or anything, to see what's true of them and what can be done about it."
  }
}

pub fn describe_advice(move: Move, day: Day) -> Text {
  ledger = day.household.ledger
  match move {
    :send(figure, room) => "Send {name_of(figure, ledger)} to the {room.title}."
    :chore(chore) => "Take {name_of(chore.figure, ledger)}. {chore.order}."
    :honor(:room(room)) => "Cede the {room.title} to France."
    :honor(bearer) => "Name {bearer_name(bearer, ledger)} {day.honor?.label else panic("there's a title to bestow")}."
    :wait => "Sit on your hands, and let fate take a step."
  }
}
