// The mornings: what is foretold, who is where, and what you have to work with.
import json { Json }
import ./cast { Figure }
import ./house { Room }
import ./marks { Mark, Weekday }
import ./prophecy { Event, Prophecy }

// A chore takes a thing to a room, and makes a description true of it.
pub table Chore is Json | figure: Figure | room: Room | mark: Mark    | order: Str {
  toast_bread           | :toast         | :kitchen   | :golden       | "Have it toasted"
  crown_egg             | :egg           | :nursery   | :crowned      | "Cut it a paper crown"
  crown_rose            | :rose          | :nursery   | :crowned      | "Cut it a paper crown"
  sugar_souffle         | :souffle       | :kitchen   | :pale         | "Dust it with sugar"
  flour_concertina      | :concertina    | :kitchen   | :pale         | "Spill flour on it"
  peg_sock              | :sock          | :garden    | :last_of_line | "Peg it last on the washing line"
  date_pudding          | :pudding       | :kitchen   | :eldest       | "Backdate its label"
  pierce_cheese         | :cheese        | :nursery   | :holy         | "Poke holes in it"
  snag_sock             | :sock          | :garden    | :holy         | "Drag it through the brambles"
  crown_cheese          | :cheese        | :nursery   | :crowned      | "Cut it a paper crown"
}

pub data Morning {
  prophecies: List<Prophecy>,
  errands: Size,
  rooms: List<(Figure, Room)>,
  // These are only in the house if you've bestowed something on them.
  keepsakes: List<(Figure, Room)> = [],
  // These won't run errands, though fate can move them.
  stubborn: List<Figure> = [],
  chores: List<Chore> = [],
  // The one title that you may bestow today.
  honor: Mark? = none,
}

pub fn morning_of(weekday: Weekday) -> Morning { mornings[Int(weekday)] }

// So the earlier prophecy, which wins a tie, is also the higher one on the page.
test "the mornings have each prophecy once, in the order of their table" {
  expect mornings.flat_map(morning => morning.prophecies) == Prophecy.all
}

const mornings: List<Morning> = [
  monday, tuesday, wednesday, thursday, friday, saturday, sunday, second_monday, second_tuesday,
  second_wednesday, second_thursday, second_friday, second_saturday, second_sunday,
]

const monday = Morning {
  prophecies: [:golden_one],
  errands: 4,
  rooms: [
    (:lord, :bathroom), (:heir, :nursery), (:dowager, :attic), (:toast, :kitchen), (:cat, :kitchen),
    (:goose, :garden),
  ],
  stubborn: [:dowager, :cat],
  chores: [:toast_bread],
}

const tuesday = Morning {
  prophecies: [:admiral_sinks],
  errands: 3,
  rooms: [
    (:uncle, :dining), (:heir, :kitchen), (:lady, :bathroom), (:duck, :attic), (:biscuit, :nursery),
    (:cat, :landing), (:goose, :garden),
  ],
  stubborn: [:uncle, :cat],
  honor: :admiral,
}

const wednesday = Morning {
  prophecies: [:crowned_head, :feet_first],
  errands: 5,
  rooms: [
    (:lord, :attic), (:dowager, :kitchen), (:egg, :dining), (:rose, :hall), (:cat, :nursery),
    (:goose, :garden),
  ],
  stubborn: [:lord, :dowager],
  chores: [:crown_egg, :crown_rose],
  honor: :master,
}

const thursday = Morning {
  prophecies: [:pale_one, :admiral_trampled],
  errands: 5,
  rooms: [
    (:lady, :dining), (:uncle, :hall), (:heir, :garden), (:candle, :landing), (:souffle, :kitchen),
    (:concertina, :attic),
  ],
  keepsakes: [(:duck, :bathroom), (:biscuit, :nursery)],
  stubborn: [:lady, :uncle],
  chores: [:sugar_souffle, :flour_concertina],
  honor: :foreign,
}

const friday = Morning {
  prophecies: [:the_knife, :last_of_line],
  errands: 4,
  rooms: [
    (:uncle, :landing), (:heir, :dining), (:dowager, :attic), (:ghost, :attic), (:toast, :kitchen),
    (:sock, :bathroom),
  ],
  keepsakes: [(:cat, :bathroom), (:goose, :garden)],
  stubborn: [:dowager, :ghost, :uncle],
  chores: [:peg_sock],
}

const saturday = Morning {
  prophecies: [:eldest_burns, :master_burns],
  errands: 5,
  rooms: [
    (:lord, :garden), (:dowager, :attic), (:heir, :bathroom), (:pudding, :attic), (:cat, :nursery),
    (:goose, :bathroom),
  ],
  keepsakes: [(:egg, :landing), (:rose, :landing)],
  stubborn: [:dowager, :lord],
  chores: [:date_pudding],
  honor: :master,
}

const sunday = Morning {
  prophecies: [:ruin, :admiral_buried, :raised_up],
  errands: 6,
  rooms: [
    (:lord, :attic), (:uncle, :landing), (:dowager, :kitchen), (:cornerstone, :garden),
    (:cards, :hall), (:toast, :kitchen),
  ],
  keepsakes: [
    (:cat, :nursery), (:goose, :garden), (:duck, :bathroom), (:biscuit, :nursery), (:egg, :landing),
    (:rose, :landing), (:pudding, :dining), (:ghost, :kitchen),
  ],
  stubborn: [:cornerstone, :dowager, :uncle],
  honor: :house,
}

const second_monday = Morning {
  prophecies: [:golden_unseen],
  errands: 4,
  rooms: [
    (:heir, :nursery), (:toast, :kitchen), (:lord, :dining), (:cat, :dining), (:goose, :dining),
    (:pudding, :dining),
  ],
  stubborn: [:lord],
}

const second_tuesday = Morning {
  prophecies: [:admiral_wrecked],
  errands: 4,
  rooms: [
    (:lord, :garden), (:uncle, :dining), (:dowager, :dining), (:tortoise, :kitchen),
    (:pudding, :nursery),
  ],
  keepsakes: [(:cat, :garden), (:goose, :garden), (:duck, :bathroom), (:biscuit, :bathroom)],
  stubborn: [:uncle, :dowager, :tortoise],
}

const second_wednesday = Morning {
  prophecies: [:holy_one, :outer_darkness],
  errands: 4,
  rooms: [
    (:lord, :dining), (:bishop, :dining), (:lady, :nursery), (:cheese, :kitchen),
    (:sock, :bathroom), (:pudding, :landing),
  ],
  keepsakes: [(:cat, :attic), (:goose, :dining)],
  stubborn: [:lord, :bishop],
  chores: [:pierce_cheese, :snag_sock],
}

const second_thursday = Morning {
  prophecies: [:turned_to_stone, :sticky_end],
  errands: 4,
  rooms: [
    (:heir, :garden), (:uncle, :attic), (:lady, :landing), (:bishop, :dining), (:tortoise, :hall),
    (:toast, :bathroom),
  ],
  keepsakes: [(:duck, :kitchen), (:biscuit, :kitchen)],
  stubborn: [:uncle, :lady, :tortoise],
}

const second_friday = Morning {
  prophecies: [:bride_drained, :line_vanishes],
  errands: 4,
  rooms: [
    (:cousin, :bathroom), (:heir, :landing), (:bishop, :garden), (:lady, :dining), (:sock, :attic),
    (:teapot, :hall), (:jelly, :kitchen),
  ],
  stubborn: [:cousin, :heir],
  honor: :bride,
}

const second_saturday = Morning {
  prophecies: [:drawn_and_quartered, :living_tomb],
  errands: 4,
  rooms: [
    (:dowager, :kitchen), (:cousin, :landing), (:tortoise, :garden), (:pudding, :nursery),
    (:cheese, :dining),
  ],
  keepsakes: [(:egg, :kitchen), (:rose, :attic), (:teapot, :bathroom), (:jelly, :bathroom)],
  stubborn: [:dowager, :cousin],
  chores: [:crown_cheese],
}

const second_sunday = Morning {
  prophecies: [:house_divided, :bride_given, :four_winds],
  errands: 5,
  rooms: [
    (:lord, :garden), (:heir, :landing), (:bishop, :dining), (:cousin, :attic),
    (:cornerstone, :garden), (:cards, :nursery), (:toast, :hall), (:pudding, :hall),
    (:sock, :dining), (:cheese, :dining),
  ],
  keepsakes: [(:cat, :landing), (:goose, :garden), (:teapot, :attic), (:jelly, :landing)],
  stubborn: [:lord, :bishop, :cousin, :cornerstone],
}

// A prophecy leaves its own description on someone, which later prophecies can then use.
pub type Legacy = on_subject(Mark) | on_witness(Mark)

pub table legacy_of(prophecy: Prophecy) -> Legacy? {
  :golden_one         => :on_subject(:fallen)
  :feet_first         => :on_subject(:departed)
  :the_knife or :ruin => :on_witness(:mourner)
  else                => none
}

// A grim event that fulfills each prophecy by birthrights alone. Only proofs use this.
pub table standing_threat(prophecy: Prophecy) -> Event {
  :golden_one          => Event { mishap: :heir_falls, witness: :lord }
  :admiral_sinks       => Event { mishap: :uncle_sinks, witness: :heir }
  :crowned_head        => Event { mishap: :dowager_beheaded, witness: :lord }
  :feet_first          => Event { mishap: :lord_carried_out, witness: none }
  :pale_one            => Event { mishap: :lady_expires, witness: none }
  :admiral_trampled    => Event { mishap: :uncle_trampled, witness: :heir }
  :the_knife           => Event { mishap: :uncle_cut, witness: :ghost }
  :last_of_line        => Event { mishap: :heir_snatched, witness: :dowager }
  :eldest_burns        => Event { mishap: :dowager_burns, witness: :heir }
  :master_burns        => Event { mishap: :lord_burns, witness: :dowager }
  :ruin                => Event { mishap: :house_collapses, witness: :lord }
  :admiral_buried      => Event { mishap: :uncle_buried, witness: :dowager }
  :raised_up           => Event { mishap: :uncle_ascends, witness: :dowager }
  :golden_unseen       => Event { mishap: :heir_falls, witness: none }
  :admiral_wrecked     => Event { mishap: :uncle_wrecked, witness: :lord }
  :holy_one            => Event { mishap: :bishop_devoured, witness: none }
  :outer_darkness      => Event { mishap: :lord_cast_out, witness: none }
  :turned_to_stone     => Event { mishap: :heir_petrified, witness: none }
  :sticky_end          => Event { mishap: :uncle_stuck, witness: none }
  :bride_drained       => Event { mishap: :cousin_drained, witness: :heir }
  :line_vanishes       => Event { mishap: :heir_vanishes, witness: none }
  :drawn_and_quartered => Event { mishap: :dowager_quartered, witness: :cousin }
  :living_tomb         => Event { mishap: :dowager_entombed, witness: none }
  :house_divided       => Event { mishap: :house_splits, witness: none }
  :bride_given         => Event { mishap: :cousin_given, witness: :bishop }
  :four_winds          => Event { mishap: :heir_scattered, witness: :cousin }
}
