import random
import ./fortnights { saga_after }
import ./marks { Weekday }
import ./samples { likely_move }

test "nothing that happens later changes the record of an errand" {
  weekday = each(Weekday.all)
  morning = saga_after(Int(weekday))
  for game in 0..200 {
    var saga = copy morning, rng = random.new(u64(game)), written = ""
    while saga.today.day.outcome() == :unsettled {
      move = likely_move(saga.today.day, edit rng)
      _ = saga.play(move)
      record = stewardship(saga.today, saga)
      expect record.starts_with(written)
      if move != :wait {
        written = record.strip_suffix(".") else panic("it's a sentence")
      }
    }
  }
}
