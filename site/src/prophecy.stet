// Prophecies, and what it takes for one event to match all of a prophecy's phrases.
import ./cast { Figure }
import ./marks { Bearer, Ledger, Mark }
import ./mishaps { Deed, Mishap }

pub table Prophecy | subject: Mark | deed: Deed | place: Mark? | witness: Mark? {
  golden_one       | :golden       | :fall      | none         | :master
  admiral_sinks    | :admiral      | :sink      | none         | :youngest
  crowned_head     | :crowned      | :behead    | none         | :master
  feet_first       | :master       | :carry_out | none         | none
  pale_one         | :pale         | :expire    | :foreign     | none
  admiral_trampled | :admiral      | :trample   | :foreign     | :youngest
  the_knife        | :fallen       | :cut       | none         | :departed
  last_of_line     | :last_of_line | :snatch    | none         | :mourner
  eldest_burns     | :eldest       | :burn      | none         | :youngest
  master_burns     | :master       | :burn      | none         | :crowned
  ruin             | :house        | :collapse  | :foreign     | :master
  admiral_buried   | :admiral      | :bury      | none         | :crowned
  raised_up        | :fallen       | :ascend    | none         | :mourner
  golden_unseen    | :golden       | :fall      | none         | none
}

pub type Phrase = subject(Mark) | deed(Deed) | place(Mark) | witness(Mark)

// The page prints a prophecy from these, so its words can't differ from what is judged.
pub fn Prophecy.phrases(self) -> List<Phrase> {
  claim every phrase: Phrase {
    result.has(phrase) == match phrase {
      :subject(mark) => mark == @subject
      :deed(deed) => deed == @deed
      :place(mark) => @place == mark
      :witness(mark) => @witness == mark
    }
  }

  var phrases: List<Phrase> = [:subject(@subject), :deed(@deed)]
  if @place is some(mark) { phrases.push(:place(mark)) }
  if @witness is some(mark) { phrases.push(:witness(mark)) }
  phrases
}

// One mishap, and whoever is counted as seeing it.
pub data Event { mishap: Mishap, witness: Figure? }

// What it takes to fulfill a prophecy. This is the rule that the code below is held to, so it calls
// none of that code.
pub spec fn fulfills(event: Event, prophecy: Prophecy, ledger: Ledger) -> Bool {
  mishap = event.mishap
  is_in_place = if prophecy.place is some(mark) { ledger.is_true(:room(mishap.room), mark) }
  is_seen = if prophecy.witness is some(mark) {
    event.witness is some(witness)
      and witness != mishap.subject
      and ledger.is_true(:figure(witness), mark)
  }

  ledger.is_true(:figure(mishap.subject), prophecy.subject)
    and mishap.deed == prophecy.deed
    and is_in_place
    and is_seen
}

// Nobody is a witness to their own mishap.
pub fn Event.answers(self, phrase: Phrase, ledger: Ledger) -> Bool {
  claim if phrase is :deed(deed) { result == (@mishap.deed == deed) }

  // A description is answered just when whoever is shown beside it really bears it.
  claim if phrase is :subject(mark) | :place(mark) | :witness(mark) {
    result
      == (@bearer_of(phrase) is some(bearer)
        and ledger.is_true(bearer, mark)
        and not (phrase is :witness(_) and @witness == @mishap.subject))
  }

  match phrase {
    :subject(mark) => ledger.is_true(:figure(@mishap.subject), mark)
    :deed(deed) => @mishap.deed == deed
    :place(mark) => ledger.is_true(:room(@mishap.room), mark)
    :witness(mark) => @witness is some(witness)
      and witness != @mishap.subject
      and ledger.is_true(:figure(witness), mark)
  }
}

// Fate asks this very often, so it doesn't build the list of phrases.
pub fn Event.fits(self, prophecy: Prophecy, ledger: Ledger) -> Bool {
  claim result == fulfills(self, prophecy, ledger)
  claim result == prophecy.phrases().all(phrase => @answers(phrase, ledger))

  if not @answers(:deed(prophecy.deed), ledger) { return false }
  if not @answers(:subject(prophecy.subject), ledger) { return false }
  if prophecy.place is some(mark) and not @answers(:place(mark), ledger) { return false }
  if prophecy.witness is some(mark) and not @answers(:witness(mark), ledger) { return false }
  true
}

// Who or what plays the part that a phrase describes.
pub fn Event.bearer_of(self, phrase: Phrase) -> Bearer? {
  claim if phrase is :subject(_) | :deed(_) { result == Bearer.figure(@mishap.subject) }
  claim if phrase is :place(_) { result == Bearer.room(@mishap.room) }
  claim if phrase is :witness(_) { result == @witness.map(witness => Bearer.figure(witness)) }

  match phrase {
    :subject(_) | :deed(_) => :figure(@mishap.subject)
    :place(_) => :room(@mishap.room)
    :witness(_) => :figure(try @witness)
  }
}

// A prophecy and the one event that discharged it, with the ledger as it stood then. No code can
// make a Match in which a phrase goes unanswered.
pub type Match {
  pub readonly prophecy: Prophecy,
  pub readonly event: Event,
  pub readonly ledger: Ledger,
}
  claim every phrase in @prophecy.phrases() { @event.answers(phrase, @ledger) }
  claim fulfills(@event, @prophecy, @ledger)

pub fn Match.of(prophecy: Prophecy, event: Event, ledger: Ledger) -> Match? {
  claim (result is not none) == fulfills(event, prophecy, ledger)
  claim if result is some(found) {
    found.prophecy == prophecy and found.event == event and identical(found.ledger, ledger)
  }

  if event.fits(prophecy, ledger) { Match { prophecy, event, ledger } } else { none }
}
