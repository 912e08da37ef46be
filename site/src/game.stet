// The page's state. The week itself is one saved Saga, and the rest is how it's being shown.
import storage
import ./day { Day, Move }
import ./fate { Reading }
import ./prophecy { Prophecy }
import ./saga { Saga }

live saved = storage.slot("week", Saga())

pub live saga = @saved.value
pub live day = @saga.today.day

// The prophecy that the pointer or the focus is on.
var traced: Prophecy? = none

// The nearest grim reading and the nearest harmless one: of the traced prophecy, or else of all.
pub live drawn_readings = if @day.outcome() == :unsettled {
  @day.household.rivals(@traced)
} else {
  []
}

pub fn trace_prophecy(prophecy: Prophecy?) { @traced = prophecy }

pub fn make(move: Move) { _ = @saved.change(it => it.play(move)) }
