// Prophecies, and what it takes for one event to match all of a prophecy's phrases.
import ./cast { Figure }
import ./house { Room }
import ./marks { Bearer, Ledger, Mark }
import ./mishaps { Deed, Mishap }

pub table Prophecy    | subject: Mark | deed: Deed | place: Mark? | witness: Mark? | unseen: Mark? {
  golden_one          | :golden       | :fall      | none         | :master        | none
  admiral_sinks       | :admiral      | :sink      | none         | :youngest      | none
  crowned_head        | :crowned      | :behead    | none         | :master        | none
  feet_first          | :master       | :carry_out | none         | none           | none
  pale_one            | :pale         | :expire    | :foreign     | none           | none
  admiral_trampled    | :admiral      | :trample   | :foreign     | :youngest      | none
  the_knife           | :fallen       | :cut       | none         | :departed      | none
  last_of_line        | :last_of_line | :snatch    | none         | :mourner       | none
  eldest_burns        | :eldest       | :burn      | none         | :youngest      | none
  master_burns        | :master       | :burn      | none         | :crowned       | none
  ruin                | :house        | :collapse  | :foreign     | :master        | none
  admiral_buried      | :admiral      | :bury      | none         | :crowned       | none
  raised_up           | :fallen       | :ascend    | none         | :mourner       | none
  golden_unseen       | :golden       | :fall      | none         | none           | :master
  admiral_wrecked     | :admiral      | :wreck     | none         | :master        | :eldest
  holy_one            | :holy         | :devour    | none         | none           | none
  outer_darkness      | :master       | :cast_out  | none         | none           | :holy
  turned_to_stone     | :golden       | :petrify   | :foreign     | none           | none
  sticky_end          | :fallen       | :stick     | none         | none           | :admiral
  bride_drained       | :bride        | :drain     | none         | :youngest      | none
  line_vanishes       | :last_of_line | :vanish    | none         | none           | :bride
  drawn_and_quartered | :crowned      | :quarter   | none         | :bride         | none
  living_tomb         | :eldest       | :entomb    | none         | none           | :crowned
  house_divided       | :house        | :divide    | none         | none           | :holy
  bride_given         | :bride        | :give_away | none         | :holy          | none
  four_winds          | :golden       | :scatter   | none         | :bride         | :master
}

pub type Phrase = subject(Mark) | deed(Deed) | place(Mark) | witness(Mark) | unseen(Mark)

// The page prints a prophecy from these, so its words can't differ from what is judged.
pub fn Prophecy.phrases(self) -> List<Phrase> {
  claim every phrase: Phrase {
    result.has(phrase) == match phrase {
      :subject(mark) => mark == @subject
      :deed(deed) => deed == @deed
      :place(mark) => @place == mark
      :witness(mark) => @witness == mark
      :unseen(mark) => @unseen == mark
    }
  }

  var phrases: List<Phrase> = [:subject(@subject), :deed(@deed)]
  if @place is some(mark) { phrases.push(:place(mark)) }
  if @witness is some(mark) { phrases.push(:witness(mark)) }
  if @unseen is some(mark) { phrases.push(:unseen(mark)) }
  phrases
}

// A watcher bears the description of the prophecy's witness, or of whoever mustn't see it.
pub fn Prophecy.is_watcher(self, figure: Figure, ledger: Ledger) -> Bool {
  (@witness is some(mark) and ledger.is_true(:figure(figure), mark))
    or (@unseen is some(mark) and ledger.is_true(:figure(figure), mark))
}

// One mishap, and whoever is counted as seeing it.
pub data Event { mishap: Mishap, witness: Figure? }

// What it takes to fulfill a prophecy, once there's no onlooker. This and `is_onlooker` are the
// rule that the code below is held to, so they call none of that code.
pub spec fn fulfills(event: Event, prophecy: Prophecy, ledger: Ledger) -> Bool {
  mishap = event.mishap
  is_in_place = if prophecy.place is some(mark) { ledger.is_true(:room(mishap.room), mark) }
  is_seen = if prophecy.witness is some(mark) {
    event.witness is some(witness)
      and witness != mishap.subject
      and ledger.is_true(:figure(witness), mark)
  }

  may_be_unseen = if prophecy.unseen is some(mark) and event.witness is some(witness) {
    not ledger.is_true(:figure(witness), mark)
  }

  ledger.is_true(:figure(mishap.subject), prophecy.subject)
    and mishap.deed == prophecy.deed
    and is_in_place
    and is_seen
    and may_be_unseen
}

// Someone other than the mishap's subject, who is in its room and mustn't see it.
pub spec fn is_onlooker(
  figure: Figure,
  prophecy: Prophecy,
  mishap: Mishap,
  ledger: Ledger,
  rooms: Map<Figure, Room>,
) -> Bool {
  prophecy.unseen is some(mark)
    and ledger.is_true(:figure(figure), mark)
    and figure != mishap.subject
    and rooms.get(figure) == mishap.room
}

pub spec fn Prophecy.count_onlookers(
  self,
  mishap: Mishap,
  ledger: Ledger,
  rooms: Map<Figure, Room>,
) -> Int {
  opaque

  claim result >= 0
  claim (result == 0)
    == every figure: Figure { not is_onlooker(figure, self, mishap, ledger, rooms) }

  Figure.all.count(figure => is_onlooker(figure, self, mishap, ledger, rooms))
}

// In the order of the cast, which is the order in which fate shows them out.
pub fn Prophecy.onlookers(
  self,
  mishap: Mishap,
  ledger: Ledger,
  rooms: Map<Figure, Room>,
) -> List<Figure> {
  claim result.size == @count_onlookers(mishap, ledger, rooms)
  claim every figure: Figure {
    result.has(figure) == is_onlooker(figure, self, mishap, ledger, rooms)
  }

  claim every figure in result { Int(result[0]) <= Int(figure) }

  mark = @unseen else return []
  var found = List<Figure>()
  for done, figure in Figure.all {
    invariant found.size
      == Figure.all[..done].count(other => is_onlooker(other, self, mishap, ledger, rooms))
    invariant every other: Figure {
      found.has(other) == (Int(other) < done and is_onlooker(other, self, mishap, ledger, rooms))
    }

    if rooms.get(figure) != mishap.room or figure == mishap.subject { continue }
    if ledger.is_true(:figure(figure), mark) { found.push(figure) }
  }

  found
}

// Nobody is a witness to their own mishap, or to one that they mustn't see. This goes by the ledger
// alone, since anyone else who mustn't see it can be shown out.
pub fn Event.answers(self, phrase: Phrase, ledger: Ledger) -> Bool {
  claim if phrase is :deed(deed) { result == (@mishap.deed == deed) }
  claim if phrase is :unseen(mark) {
    result == if @witness is some(witness) { not ledger.is_true(:figure(witness), mark) }
  }

  // A description is answered just when whoever is shown beside it really bears it.
  claim if phrase is :subject(mark) | :place(mark) | :witness(mark) {
    result
      == (@bearer_of(phrase) is some(bearer)
        and ledger.is_true(bearer, mark)
        and not (phrase is :witness(_) and @witness == @mishap.subject))
  }

  match phrase {
    :subject(mark) => ledger.is_true(:figure(@mishap.subject), mark)
    :deed(deed) => @mishap.deed == deed
    :place(mark) => ledger.is_true(:room(@mishap.room), mark)
    :witness(mark) => @witness is some(witness)
      and witness != @mishap.subject
      and ledger.is_true(:figure(witness), mark)
    :unseen(mark) => not (@witness is some(witness) and ledger.is_true(:figure(witness), mark))
  }
}

// Fate asks this very often, so it doesn't build the list of phrases.
pub fn Event.fits(self, prophecy: Prophecy, ledger: Ledger) -> Bool {
  claim result == fulfills(self, prophecy, ledger)
  claim result == prophecy.phrases().all(phrase => @answers(phrase, ledger))

  if not @answers(:deed(prophecy.deed), ledger) { return false }
  if not @answers(:subject(prophecy.subject), ledger) { return false }
  if prophecy.place is some(mark) and not @answers(:place(mark), ledger) { return false }
  if prophecy.witness is some(mark) and not @answers(:witness(mark), ledger) { return false }
  if prophecy.unseen is some(mark) and not @answers(:unseen(mark), ledger) { return false }
  true
}

// Who or what plays the part that a phrase describes.
pub fn Event.bearer_of(self, phrase: Phrase) -> Bearer? {
  claim if phrase is :subject(_) | :deed(_) { result == Bearer.figure(@mishap.subject) }
  claim if phrase is :place(_) { result == Bearer.room(@mishap.room) }
  claim if phrase is :witness(_) { result == @witness.map(witness => Bearer.figure(witness)) }

  match phrase {
    :subject(_) | :deed(_) => :figure(@mishap.subject)
    :place(_) => :room(@mishap.room)
    :witness(_) => :figure(try @witness)
    :unseen(_) => none
  }
}

// A prophecy and the one event that discharged it, with the ledger and everyone's rooms as they
// stood then. No code can make a Match in which a phrase goes unanswered, or that had an onlooker.
pub type Match {
  pub readonly prophecy: Prophecy,
  pub readonly event: Event,
  pub readonly ledger: Ledger,
  pub readonly rooms: Map<Figure, Room>,
}
  claim every phrase in @prophecy.phrases() { @event.answers(phrase, @ledger) }
  claim fulfills(@event, @prophecy, @ledger)
  claim every figure: Figure {
    not is_onlooker(figure, @prophecy, @event.mishap, @ledger, @rooms)
  }

pub fn Match.of(
  prophecy: Prophecy,
  event: Event,
  ledger: Ledger,
  rooms: Map<Figure, Room>,
) -> Match? {
  claim (result is not none)
    == (fulfills(event, prophecy, ledger) and every figure: Figure {
      not is_onlooker(figure, prophecy, event.mishap, ledger, rooms)
    })

  claim if result is some(found) {
    found.prophecy == prophecy
      and found.event == event
      and identical(found.ledger, ledger)
      and identical(found.rooms, rooms)
  }

  if not event.fits(prophecy, ledger) { return none }
  if not prophecy.onlookers(event.mishap, ledger, rooms).is_empty() { return none }
  Match { prophecy, event, ledger, rooms }
}

// Where everyone was who mustn't have seen it.
pub fn Match.alibis(self) -> List<(Figure, Room)> {
  claim every figure: Figure {
    every room: Room {
      result.has((figure, room))
        == (@prophecy.unseen is some(mark)
          and @ledger.is_true(:figure(figure), mark)
          and figure != @event.mishap.subject
          and @rooms.get(figure) == room)
    }
  }

  // None of them was there.
  claim every (_, room) in result { room != @event.mishap.room }

  mark = @prophecy.unseen else return []
  var alibis = List<(Figure, Room)>()
  for done, figure in Figure.all {
    invariant every other: Figure {
      every room: Room {
        alibis.has((other, room))
          == (Int(other) < done
            and @ledger.is_true(:figure(other), mark)
            and other != @event.mishap.subject
            and @rooms.get(other) == room)
      }
    }

    if figure == @event.mishap.subject or not @ledger.is_true(:figure(figure), mark) { continue }
    if @rooms.get(figure) is some(room) { alibis.push((figure, room)) }
  }

  alibis
}
