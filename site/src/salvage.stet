// What can be kept of a spoiled save.
import json
import scan { Scanner }
import ./day { Move }
import ./saga { Saga }

// The game as it stood before the first move or morning that can't be read or played.
pub fn salvage(text: Str) -> Saga {
  var saga = Saga()
  for index, moves in legible_days(text) {
    if index > 0 and not saga.sleep() { return saga }
    for move in moves {
      if saga.play(move) is none { return saga }
    }
  }

  saga
}

// Each day's moves, up to the first move or morning that can't be read.
fn legible_days(text: Str) -> List<List<Move>> {
  var days = List<List<Move>>(), save = scan.new(text)
  if not save.eat_token("[") { return days }
  while save.eat_token("[") {
    days.push(legible_moves(edit save))
    if not (save.eat_token("]") and save.eat_token(",")) { break }
  }

  days
}

// Stops just after the last move that can be read.
fn legible_moves(edit save: Scanner) -> List<Move> {
  var moves = List<Move>(), ahead = save
  while json.try_decode<Move>(eat_value(edit ahead)) is some(move) {
    moves.push(move)
    save = ahead
    if not ahead.eat_token(",") { break }
  }

  moves
}

// Takes the next string or object, or as much of it as there is. No move's words have a quote or a
// brace in them, so this only has to find the right end where they don't.
fn eat_value(edit save: Scanner) -> Text {
  start = save.offset()
  if save.eat_token(`"`) {
    _ = save.eat_until('"')
    _ = save.eat(`"`)
  } else if save.eat_token(`{`) {
    var depth = 1
    while depth > 0 and save.next() is some(character) {
      if character == '{' { depth += 1 }
      if character == '}' { depth -= 1 }
    }
  }

  save.text_since(start)
}
