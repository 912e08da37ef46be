// The titles and descriptions that prophecies go by, and the ledger of those that were bestowed.
import json { Json }
import ./cast { Figure }
import ./house { Room }

pub table Week | title: Str {
  first        | "First week"
  second       | "Second week"
}

// Each day of the game, in order. Two days can have the same title.
pub table Weekday  | title: Str  | week: Week {
  monday           | "Monday"    | :first
  tuesday          | "Tuesday"   | :first
  wednesday        | "Wednesday" | :first
  thursday         | "Thursday"  | :first
  friday           | "Friday"    | :first
  saturday         | "Saturday"  | :first
  sunday           | "Sunday"    | :first
  second_monday    | "Monday"    | :second
  second_tuesday   | "Tuesday"   | :second
  second_wednesday | "Wednesday" | :second
  second_thursday  | "Thursday"  | :second
  second_friday    | "Friday"    | :second
  second_saturday  | "Saturday"  | :second
  second_sunday    | "Sunday"    | :second
}

pub fn Week.days(self) -> List<Weekday> { Weekday.all.filter(weekday => weekday.week == self) }

// `words` is how a prophecy puts it, and `label` is how the household does.
pub table Mark | words: Str                | label: Str {
  golden       | "a golden one"            | "Golden"
  master       | "the master of the house" | "Master of the House"
  admiral      | "an admiral"              | "Admiral"
  youngest     | "the youngest"            | "The youngest"
  crowned      | "a crowned head"          | "Crowned"
  pale         | "a pale one"              | "Pale"
  foreign      | "foreign soil"            | "Foreign soil"
  fallen       | "one who has fallen"      | "Fallen"
  departed     | "the departed"            | "Departed"
  mourner      | "one who mourns"          | "In mourning"
  last_of_line | "the last of the line"    | "Last of the line"
  eldest       | "the eldest"              | "The eldest"
  house        | "the House of Thrupp"     | "House of Thrupp"
  holy         | "a holy one"              | "Holy"
  bride        | "the bride"               | "Bride"
}

pub type Bearer = figure(Figure) | room(Room)
pub Bearer is Json

// What was true before you came, and why.
pub table birthright(bearer: Bearer, mark: Mark) -> Str? {
  :figure(:lord)        | :master       => "it says so on the deeds"
  :figure(:lady)        | :pale         => "she has not seen the sun since her wedding"
  :figure(:heir)        | :golden       => "look at those curls"
  :figure(:heir)        | :youngest     => "he is six and three quarters"
  :figure(:heir)        | :last_of_line => "there are no more Thrupps after him"
  :figure(:uncle)       | :admiral      => "retired, at the Navy's request"
  :figure(:uncle)       | :fallen       => "he fell at Cádiz, off a gangplank"
  :figure(:dowager)     | :crowned      => "she sleeps in that tiara"
  :figure(:dowager)     | :eldest       => "she admits to ninety"
  :figure(:dowager)     | :mourner      => "forty years a widow, and loving it"
  :figure(:ghost)       | :departed     => "since 1603, though he has not gone far"
  :figure(:bishop)      | :holy         => "it comes with the hat"
  :figure(:cousin)      | :bride        => "she has been engaged for eleven years"
  :figure(:tortoise)    | :eldest       => "the house was built around it"
  :figure(:candle)      | :pale         => "best white wax"
  :figure(:cornerstone) | :house        => "the whole place rests on it"
  :room(:garden)        | :foreign      => "strictly speaking, it is in Wales"
  _                     | _             => none
}

pub data Bestowal { bearer: Bearer, mark: Mark, weekday: Weekday }

// Other files can't write `entries`, and nothing here removes one.
pub type Ledger { pub readonly entries: List<Bestowal> }
  claim every method { keeps_all(self, old self) }
  claim every entry in @entries { may_be_given(entry.bearer, entry.mark) }

// The family can be left in mourning, and nothing more. So you can't make the witness of a standing
// threat into someone who mustn't see it.
pub fn may_be_given(bearer: Bearer, mark: Mark) -> Bool {
  mark == :mourner or not (bearer is :figure(figure) and figure.kind == :family)
}

pub fn Ledger.new() -> Ledger {
  // At first, only birthrights are true. With `bestow`'s claims, this settles all of `is_true`.
  claim every bearer: Bearer {
    every mark: Mark {
      result.is_true(bearer, mark) == (birthright(bearer, mark) is not none)
    }
  }

  Ledger { entries: [] }
}

pub fn Ledger.is_true(self, bearer: Bearer, mark: Mark) -> Bool {
  birthright(bearer, mark) is not none
    or @entries.any(entry => entry.mark == mark and entry.bearer == bearer)
}

// The day on which a mark was bestowed, or none if it wasn't.
pub fn Ledger.date_of(self, bearer: Bearer, mark: Mark) -> Weekday? {
  @entries.first_where(entry => entry.bearer == bearer and entry.mark == mark)?.weekday
}

pub fn Ledger.marks_of(self, bearer: Bearer) -> List<Mark> {
  claim every mark: Mark { result.has(mark) == @is_true(bearer, mark) }

  Mark.all.filter(mark => @is_true(bearer, mark))
}

// Whatever was true in `earlier` is still true in `later`.
pub spec fn keeps_all(later: Ledger, earlier: Ledger) -> Bool {
  every bearer: Bearer {
    every mark: Mark {
      if earlier.is_true(bearer, mark) { later.is_true(bearer, mark) }
    }
  }
}

pub fn Ledger.bestow(edit self, bearer: Bearer, mark: Mark, weekday: Weekday) {
  require may_be_given(bearer, mark)
  claim @is_true(bearer, mark)

  // Nothing else becomes true.
  claim every other: Bearer {
    every other_mark: Mark {
      if @is_true(other, other_mark) {
        (old self).is_true(other, other_mark) or (other == bearer and other_mark == mark)
      }
    }
  }

  if not @is_true(bearer, mark) { @entries.push(Bestowal { bearer, mark, weekday }) }
}

test "a title is added to what its bearer already was, and keeps its first date" {
  var ledger = Ledger()
  ledger.bestow(:figure(:candle), :master, :wednesday)
  ledger.bestow(:figure(:candle), :master, :saturday)
  expect ledger.marks_of(:figure(:candle)) == [:master, :pale]
  expect ledger.date_of(:figure(:candle), :master) == :wednesday
  expect ledger.date_of(:figure(:candle), :pale) is none
  expect ledger.is_true(:figure(:lord), :master)
  expect not ledger.is_true(:figure(:cat), :master)
}
