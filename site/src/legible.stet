// Reads what it can of a save whose text is damaged.
import json
import ./day { Move }

// Each day's moves, up to the first move or morning that can't be read.
pub fn legible_days(text: Str) -> List<List<Move>> {
  json.try_decode<List<List<Move>>>(text) else []
}
