import ./day { Move }
import ./fortnights { day_on, winning_days }

fn wreaths(day: Day) -> List<(Figure, Room)> {
  Figure.all.filter_map(figure => wreath_for(figure, day).map(room => (figure, room)))
}

const cat_carried_out: List<Move> = [:honor(:figure(:cat)), :send(:cat, :kitchen), :wait]

test "a witness stays until it has seen what it may, and its wreath goes back to its own mishap" {
  day = day_on(:wednesday, moves: cat_carried_out)
  expect day.household.spent == [:cat_carried_out] and wreaths(day) == []

  egg_topped: List<Move> = [:chore(:crown_egg), :send(:egg, :dining), :send(:cat, :dining), :wait]
  won = day_on(:wednesday, moves: cat_carried_out + egg_topped)
  expect won.household.rooms.get(:cat) == :dining
  expect wreaths(won) == [(:cat, :kitchen), (:egg, :dining)]
  expect places(won).get(:cat) == :kitchen
}

test "a doom doesn't clear away the witness that its prophecy was keeping" {
  var day = day_on(:wednesday, moves: cat_carried_out)
  while day.play(:wait) is not none {}
  expect day.household.spent == [:cat_carried_out, :dowager_beheaded]
  expect day.household.pending == [] and wreaths(day) == []
}

test "the toast stays for its second mishap, and has its one wreath there" {
  day = day_on(:second_thursday, moves: winning_days[10][..2])
  expect day.household.spent == [:toast_plastered] and wreaths(day) == []
  expect wreaths(day_on(:second_thursday, moves: winning_days[10])) == [(:toast, :kitchen)]
}

test "whoever could be an onlooker stays, though it has had its mishap" {
  day = day_on(:second_wednesday, moves: [:chore(:pierce_cheese), :send(:cheese, :kitchen), :wait])
  expect day.household.spent == [:cheese_devoured] and wreaths(day) == []
}

test "an old save that ran errands for the cleared candle is still won, and the wreath hasn't moved" {
  moves: List<Move> = [
    :honor(:room(:nursery)), :wait, :wait, :send(:heir, :nursery), :send(:candle, :attic), :wait,
    :wait,
  ]
  day = day_on(:thursday, moves: moves)
  expect day.outcome() == :won and day.household.rooms.get(:candle) == :attic
  expect wreaths(day) == [(:duck, :nursery), (:candle, :nursery)]
  expect places(day).get(:candle) == :nursery
}
