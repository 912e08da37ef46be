// What you're holding, considering and pointing at. None of it is saved.
import ./cast { Figure }
import ./day { Move }
import ./prophecy { Prophecy }

// The figure that has been picked up. Views change this by `game.pick_up` and `game.put_down`.
pub var held: Figure? = none

// The move that the pointer or the focus is on.
pub var intent: Move? = none

// The prophecy whose own threads you've asked to see.
pub var pointed_at: Prophecy? = none

pub fn hold(figure: Figure?) {
  @held = figure
  @intent = none
}

pub fn consider(move: Move?) { @intent = move }

pub fn point_at(prophecy: Prophecy?) { @pointed_at = prophecy }
