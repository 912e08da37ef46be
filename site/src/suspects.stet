// What a prophecy's words could mean, for the scrolls and the tray to show. Fate never asks this.
import ./cast { Figure }
import ./fate { Household }
import ./house { Room }
import ./marks { Bearer }
import ./mishaps { Mishap }
import ./prophecy { Phrase }

// Everyone and everything in the house that a phrase could mean, taken by itself.
pub fn suspects(phrase: Phrase, household: Household) -> List<Bearer> {
  figures = match phrase {
    :place(mark) => return Room.all
      .map(room => Bearer.room(room))
      .filter(room => household.ledger.is_true(room, mark))
    :subject(mark) | :witness(mark) | :unseen(mark) =>
      household.rooms.keys().filter(figure => household.ledger.is_true(:figure(figure), mark))
    :deed(deed) => household.rooms.keys()
      .filter(figure => prospects(figure, household).any(mishap => mishap.deed == deed))
  }

  figures.map(figure => Bearer.figure(figure))
}

// What could yet befall a figure, under a prophecy that's pending.
pub fn prospects(figure: Figure, household: Household) -> List<Mishap> {
  Mishap.all.filter(mishap => {
    mishap.subject == figure
      and not household.spent.has(mishap)
      and household.pending.any(prophecy => prophecy.deed == mishap.deed)
  })
}
