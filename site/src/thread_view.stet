import ./thread { Thread }

pub view ThreadView(thread: Thread, numeral: Str?) {
  knot = thread.knot
  outward = if thread.is_grim { -1 } else { 1 }

  <g
    class="thread"
    class.grim={thread.is_grim}
    class.favored={thread.is_favored}
    data-room={thread.room.name}
  >
    for strand in thread.strands {
      path = strand.path_to(knot)

      // A new path is a new element, so that it's drawn afresh.
      <g key={path} class="strand" class.witness={strand.is_witness} data-from={strand.figure.name}>
        <path class="casing" d={path} pathLength="1"/>
        <path class="yarn" d={path} pathLength="1"/>
        for index, pin in strand.pins key index {
          <circle class="pin" cx={pin.x} cy={pin.y} r="5.5"/>
        }
      </g>
    }
    <g class="knot" style.translate="{knot.x}px {knot.y}px">
      for omen in 0..thread.omens {
        x = (32 + 22 * omen) * outward
        <g class="omen" transform="translate({x} 0)">
          <path d="M-10 0Q0-12 10 0Q0 12-10 0z"/>
          <circle r="3"/>
        </g>
      }
      <circle class="pulse" r="18"/>
      <circle class="wax" r="18"/>
      <text y="7">"{thread.steps}"</text>
    </g>

    // This fits below the room's name, and above the omens and the tallest hat.
    if numeral is some(letters) {
      <g class="numeral" style.translate="{knot.x + 33 * outward}px {knot.y - 16}px">
        <rect x="-15" y="-8" width="30" height="16" rx="2"/>
        <text y="5">{letters}</text>
      </g>
    }
  </g>
}

// A pair of spectacles at the feet of each onlooker. These go in front of the figures, and the
// thread itself behind them.
pub view Onlookers(thread: Thread) {
  <g class="onlookers" class.grim={thread.is_grim} aria-hidden="true">
    for stand in thread.onlookers {
      // Both threads can mark the same figure.
      y = stand.feet.y - if thread.is_grim { 27 } else { 7 }

      <g
        class="onlooker"
        data-onlooker={stand.figure.name}
        style.translate="{stand.feet.x}px {y}px"
      >
        <rect x="-17" y="-9" width="34" height="18" rx="9"/>
        <circle cx="-7" r="4.5"/>
        <circle cx="7" r="4.5"/>
        <path d="M-2.5-1q2.5-3 5 0M-11.5-1l-3-2M11.5-1l3-2"/>
      </g>
    }
  </g>
}
