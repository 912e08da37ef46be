// The figure that you've picked up: what's true of it, what could befall it, and what you can do.
import icons { Icon }
import ./art/sprite { Portrait }
import ./attention
import ./cast { Figure }
import ./day { Move }
import ./game
import ./house { Room }
import ./lore { gist, refusal }
import ./mornings { Chore }
import ./suspects { prospects }
import ./wording { capitalized, name_of, reason, whereabouts }

pub view Hand(figure: Figure) {
  household = game.day.household
  ledger = household.ledger

  <div class="hand">
    <Portrait figure={figure} ledger={ledger}/>
    <div class="particulars">
      <h3>{capitalized(name_of(figure, ledger))}</h3>
      <ul class="facts">
        for mark in ledger.marks_of(:figure(figure)) {
          why = reason(:figure(figure), mark, ledger, game.day.weekday)
          <li class="mark"><b>{mark.label}</b>" ({why})"</li>
        }
        for mishap in prospects(figure, household) {
          <li class="prospect" class.grim={mishap.is_grim}>
            <b>"May {mishap.deed.words}"</b>
            " ({gist(mishap)}, {whereabouts(mishap.room)})"
          </li>
        }
      </ul>
    </div>
    <button class="ghost icon small" aria-label="Put down" on.click={game.put_down()}>
      <Icon name={icons.x}/>
    </button>
    <div class="orders"><Orders figure={figure}/></div>
  </div>
}

view Orders(figure: Figure) {
  if game.day.errands_left == 0 {
    <p>"You have no errands left today."</p>
    return
  }

  for chore in Chore.all {
    if chore.figure == figure and game.permits(:chore(chore)) {
      <Order move={:chore(chore)} class="primary">"{chore.order}, {whereabouts(chore.room)}"</Order>
    }
  }
  if game.day.honor is some(mark) and game.permits(:honor(:figure(figure))) {
    <Order move={:honor(:figure(figure))} class="primary">"Name it {mark.label}"</Order>
  }
  if game.day.is_stubborn(figure) {
    <p>"Can't be sent anywhere today. {refusal(figure)}"</p>
  } else {
    <div class="rooms" role="group" aria-label="Send to">
      <span aria-hidden="true">"Send to"</span>
      for room in Room.all {
        <Order move={:send(figure, room)} aria-label="Send to the {room.title}">{room.title}</Order>
      }
    </div>
  }
}

// A button that makes a move, and forecasts it while it's pointed at.
pub view Order(move: Move, children: view(), ...button) {
  <button
    class="small"
    disabled={not game.permits(move)}
    on.click={game.make(move)}
    on.pointerenter={attention.consider(move)}
    on.pointerleave={attention.consider(none)}
    on.focus={attention.consider(move)}
    on.blur={attention.consider(none)}
    ...
  >
    children()
  </button>
}
