// Lists the readings that fate may choose from.
part of fate

// Whether a reading fits its prophecy, and everyone that it needs is at home.
pub fn Household.allows(self, reading: Reading) -> Bool {
  claim result == is_open(reading, self)

  event = reading.event
  has_witness = match event.witness {
    some(witness) => reading.prophecy.witness is not none and @rooms.has(witness)
    none => true
  }

  has_witness
    and @pending.has(reading.prophecy)
    and @rooms.has(event.mishap.subject)
    and not @spent.has(event.mishap)
    and event.fits(reading.prophecy, @ledger)
}

pub fn Household.readings(self) -> List<Reading> {
  claim every reading in result { @allows(reading) }
  claim every reading: Reading {
    if @allows(reading) { result.has(reading) }
  }

  var found = List<Reading>()
  for prophecy in @pending { found.append(@readings_of(prophecy)) }

  found
}

fn Household.readings_of(self, prophecy: Prophecy) -> List<Reading> {
  claim every reading in result { @allows(reading) and reading.prophecy == prophecy }
  claim every reading: Reading {
    if @allows(reading) and reading.prophecy == prophecy { result.has(reading) }
  }

  var found = List<Reading>()
  for done, mishap in Mishap.all {
    invariant every reading: Reading {
      if @allows(reading) and reading.prophecy == prophecy and Int(reading.event.mishap) < done {
        found.has(reading)
      }
    }

    if mishap.deed == prophecy.deed { found.append(@readings_by(prophecy, mishap)) }
  }

  found
}

// The readings of a prophecy by one mishap, which differ only in their witness.
fn Household.readings_by(self, prophecy: Prophecy, mishap: Mishap) -> List<Reading> {
  claim every reading in result { @allows(reading) and reading.prophecy == prophecy }
  claim every reading: Reading {
    if @allows(reading) and reading.prophecy == prophecy and reading.event.mishap == mishap {
      result.has(reading)
    }
  }

  // Nanny's search spends most of its time here, so this rules out all that it can before `allows`.
  if not @rooms.has(mishap.subject) { return [] }
  if not @ledger.is_true(:figure(mishap.subject), prophecy.subject) { return [] }

  var found = List<Reading>()
  alone = Reading { prophecy, event: Event { mishap, witness: none } }
  if @allows(alone) { found.push(alone) }
  mark = prophecy.witness else return found
  for witness, _ in @rooms {
    invariant every other: Figure {
      spec earlier = Reading { prophecy, event: Event { mishap, witness: other } }
      if @allows(earlier) and not _rest.has(other) { found.has(earlier) }
    }

    seen = Reading { prophecy, event: Event { mishap, witness } }
    if @ledger.is_true(:figure(witness), mark) and @allows(seen) { found.push(seen) }
  }

  found
}
