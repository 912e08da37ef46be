// Everyone and everything that a prophecy might be about.
import json { Json }

pub type Kind = family | animal | thing

pub table Figure is Json | title: Str           | kind: Kind {
  lord                   | "Lord Thrupp"        | :family
  lady                   | "Lady Thrupp"        | :family
  heir                   | "Edmund"             | :family
  uncle                  | "Uncle Horatio"      | :family
  dowager                | "the Dowager"        | :family
  ghost                  | "Sir Hugo"           | :family
  cat                    | "the cat"            | :animal
  goose                  | "the goose"          | :animal
  toast                  | "the toast"          | :thing
  duck                   | "the toy duck"       | :thing
  biscuit                | "the biscuit"        | :thing
  egg                    | "the boiled egg"     | :thing
  rose                   | "the rose"           | :thing
  candle                 | "the candle"         | :thing
  souffle                | "the soufflé"        | :thing
  concertina             | "the concertina"     | :thing
  sock                   | "the sock"           | :thing
  pudding                | "the plum pudding"   | :thing
  cards                  | "the house of cards" | :thing
  cornerstone            | "the cornerstone"    | :thing
}
