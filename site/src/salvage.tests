import ./fortnights { other_days, winning_days }

// What has been written in full by the time that a save's text is this long.
data Progress { size: Int, days: List<List<Move>> }

// Writes a save by hand, and notes where each morning and each move ends.
fn write_out(days: [List<Move>]) -> (Text, List<Progress>) {
  var text = "[", written = List<List<Move>>()
  var progress: List<Progress> = [Progress { size: 0, days: [] }]
  for day, moves in days {
    text.add(if day == 0 { "[" } else { ",[" })
    written.push([])
    progress.push(Progress { size: text.size, days: written })
    for index, move in moves {
      text.add(if index == 0 { json.encode(move) } else { ",{json.encode(move)}" })
      written[day].push(move)
      progress.push(Progress { size: text.size, days: written })
    }

    text.add("]")
  }

  (text + "]", progress)
}

type Damage = cut_off | dropped | changed | added

test "whichever character of a save is damaged, and however, just what came before it is read" {
  (days, damage) = (each(winning_days[..13] + [[]], other_days), each(Damage.all))
  (text, progress) = write_out(days)
  expect text == json.encode(days)

  for at in 0..text.size {
    rest: Text = match damage {
      :cut_off => ""
      :dropped => text[at + 1..]
      :changed => "x{text[at + 1..]}"
      :added => "é{text[at..]}"
    }

    expect legible_days("{text[..at]}{rest}") == progress.last_where(it => it.size <= at)?.days
  }
}

test "any moves are all read, however they're spaced and whatever follows the save" (
  days: List<List<Move>>,
  after: Text,
) {
  expect legible_days(json.encode(days) + after) == days
  expect legible_days(json.pretty(json.encode(days)) + after) == days
}

test "nothing is read past a value that isn't a move, or isn't a day" {
  odd = each("7", "null", `"dance"`, `"wa\"it"`, `{"send":["cat"]}`, `{"dance":"]"}`, `[["wait"]]`)
  expect legible_days(`[["wait",` + odd + `,"wait"],["wait"]]`) == [[:wait]]
  expect legible_days(`[["wait",],["wait"]]`) == [[:wait]]
  expect legible_days(`[["wait"],` + odd + `,["wait"]]`).flat_map(moves => moves) == [:wait]
}
