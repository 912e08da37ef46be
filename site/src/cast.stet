// Everyone and everything that a prophecy might be about.
import json { Json }

pub type Kind = family | animal | thing

pub table Figure is Json | title: Str           | caption: Str | kind: Kind {
  lord                   | "Lord Thrupp"        | "Lord T."    | :family
  lady                   | "Lady Thrupp"        | "Lady T."    | :family
  heir                   | "Edmund"             | "Edmund"     | :family
  uncle                  | "Uncle Horatio"      | "Horatio"    | :family
  dowager                | "the Dowager"        | "Dowager"    | :family
  ghost                  | "Sir Hugo"           | "Sir Hugo"   | :family
  bishop                 | "the Bishop"         | "Bishop"     | :family
  cousin                 | "Cousin Maud"        | "Maud"       | :family
  cat                    | "the cat"            | "cat"        | :animal
  goose                  | "the goose"          | "goose"      | :animal
  tortoise               | "the tortoise"       | "tortoise"   | :animal
  toast                  | "the toast"          | "toast"      | :thing
  duck                   | "the toy duck"       | "duck"       | :thing
  biscuit                | "the biscuit"        | "biscuit"    | :thing
  egg                    | "the boiled egg"     | "egg"        | :thing
  rose                   | "the rose"           | "rose"       | :thing
  candle                 | "the candle"         | "candle"     | :thing
  souffle                | "the soufflé"        | "soufflé"    | :thing
  concertina             | "the concertina"     | "concertina" | :thing
  sock                   | "the sock"           | "sock"       | :thing
  pudding                | "the plum pudding"   | "pudding"    | :thing
  cards                  | "the house of cards" | "cards"      | :thing
  cornerstone            | "the cornerstone"    | "stone"      | :thing
  cheese                 | "the cheese"         | "cheese"     | :thing
  teapot                 | "the teapot"         | "teapot"     | :thing
  jelly                  | "the jelly"          | "jelly"      | :thing
}
