// The house, with everyone in it.
import ./art/scenery { Furniture, Grounds, Tricolor, Walls }
import ./art/sprite { Sprite, stature }
import ./art/wreath { Wreath }
import ./attention
import ./day { Move }
import ./drag
import ./floor_plan { Point, Stand, area_of, board_height, stands }
import ./game
import ./house { Room }
import ./marks { Ledger }
import ./thread { thread_of }
import ./thread_view { Onlookers, ThreadView }
import ./wording { capitalized, caption, name_of, numeral_of, whereabouts }
import ./wreaths { is_cleared, places }

pub view Stage() {
  household = game.day.household
  threads = game.drawn_readings.map(reading => thread_of(reading, game.day))
  everyone = stands(places(game.day))
  wreaths = everyone.filter(stand => is_cleared(stand.figure, game.day))
  figures = everyone.filter(stand => not is_cleared(stand.figure, game.day))

  <svg
    id="house"
    viewBox="0 0 {floor_plan.width} {floor_plan.height}"
    role="group"
    aria-label="The house"
  >
    <Grounds/>
    for room in Room.all {
      <RoomView
        room={room}
        ledger={household.ledger}
        wreaths={wreaths.filter(stand => stand.room == room)}
      />
    }
    <Walls/>
    for thread in threads {
      <ThreadView thread={thread} numeral={numeral_of(thread.prophecy, game.day)}/>
    }
    for stand in figures { <FigureView stand={stand} ledger={household.ledger}/> }
    for thread in threads { <Onlookers thread={thread}/> }
  </svg>
}

// A wreath is part of its room, so pointing at it or clicking it does just what the room does.
view RoomView(room: Room, ledger: Ledger, wreaths: [Stand]) {
  area = area_of(room)
  errand = attention.held.map(figure => Move.send(figure, room))

  <g
    class="room"
    role="presentation"
    class.open={errand is some(move) and game.permits(move)}
    class.targeted={drag.target == room}
    data-room={room.name}
    transform="translate({area.left} {area.top})"
    on.click={game.send_to(room)}
    on.pointerenter={attention.consider(errand)}
    on.pointerleave={attention.consider(none)}
  >
    <rect class="wallpaper" width={area.width} height={area.height}/>
    <rect class="stripes" width={area.width} height={area.height} fill="url(#stripes)"/>
    <Furniture room={room}/>
    <rect
      class="welcome"
      x="8"
      y="8"
      width={area.width - 16}
      height={area.height - board_height - 12}
      rx="6"
    />
    <rect class="boards" y={area.height - board_height} width={area.width} height={board_height}/>
    <text class="room-name" x="12" y="21">
      {room.title}
      if ledger.is_true(:room(room), :foreign) {
        <tspan class="country">
          if room == :garden { " · Wales" } else { " · France" }
        </tspan>
      }
    </text>
    if ledger.date_of(:room(room), :foreign) is not none {
      <g transform="translate({area.width - 48} 12)"><Tricolor/></g>
    }
    for stand in wreaths {
      <g
        class="wreath"
        data-wreath={stand.figure.name}
        role="img"
        aria-label="A wreath for {name_of(stand.figure, ledger)}, {whereabouts(room)}"
        style.translate="{stand.feet.x - area.left}px {stand.feet.y - area.top}px"
      >
        <Wreath/>
        <Name stand={stand} ledger={ledger}/>
      </g>
    }
  </g>
}

view FigureView(stand: Stand, ledger: Ledger) {
  figure = stand.figure
  is_held = attention.held == figure
  dragged_to = if is_held and not game.day.is_stubborn(figure) {
    drag.position_of(figure)
  } else {
    none
  }

  feet =
    dragged_to.map(point => Point { ..point, y: point.y + stature(figure) / 2 }) else stand.feet
  reach = min(stand.elbow_room, 68)
  tall = stature(figure) + 20

  fn toggle() {
    if attention.held == stand.figure { game.put_down() } else { game.pick_up(stand.figure) }
  }

  <g
    class="figure"
    data-figure={figure.name}
    class.held={is_held}
    class.dragged={dragged_to is not none}
    role="button"
    tabindex="0"
    aria-pressed={is_held}
    aria-label="{capitalized(name_of(figure, ledger))}, {whereabouts(stand.room)}"
    style.translate="{feet.x}px {feet.y}px"
    on.pointerdown={drag.begin(figure, event)}
    on.pointermove={drag.follow(event)}
    on.pointerup={drag.drop(event)}
    on.pointercancel={drag.cancel()}
    // This keeps a finger's drag from scrolling. Chromium ignores `touch-action` inside an SVG.
    on.touchmove={event.prevent_default()}
    on.click={if not drag.swallows_click() { toggle() }}
    on.keydown.enter={toggle()}
    on.keydown.space.prevent={toggle()}
  >
    <rect class="halo" x={-reach / 2} y={-tall} width={reach} height={tall + board_height} rx="10"/>
    <Sprite figure={figure} ledger={ledger}/>
    <Name stand={stand} ledger={ledger}/>
  </g>
}

view Name(stand: Stand, ledger: Ledger) {
  <text class="figure-name" class.crowded={stand.elbow_room < 56} y="16">
    {caption(:figure(stand.figure), ledger)}
  </text>
}
