// Hints: first the idea, and then, if you ask, the very next move.
import icons { Icon }
import widgets/floating
import widgets/menus
import ./counsel { find_plan }
import ./game
import ./lore { nudge }
import ./wording { describe_advice }

pub view AskNanny() {
  <menus.Popover
    class="ghost"
    popup_label="Nanny's advice"
    placement={floating.Placement { side: :top }}
    disabled={not game.permits(:wait)}
    on.click={game.hold(none)}
  >
    view label() { <Icon name={icons.lightbulb}/>"Ask Nanny" }
    <Advice/>
  </menus.Popover>
}

view Advice() {
  var wants_move = false

  <div class="advice">
    <p>"“{nudge(game.day.weekday)}”"</p>
    if @wants_move {
      <NextMove/>
    } else {
      <button on.click={@wants_move = true}>"But what exactly?"</button>
    }
  </div>
}

view NextMove() {
  day = game.saga.today.day

  if find_plan(day)?.first() is some(move) {
    <p class="next">"“{describe_advice(move, day)}”"</p>
    <button
      class="primary"
      autofocus
      on.click={
        menus.close_popover()
        game.make(move)
      }
    >
      "Yes, Nanny"
    </button>
  } else {
    <p class="next">"“I can't see a way from here, dear. I should take something back.”"</p>
    <button class="primary" autofocus on.click={game.take_back()}>"Take back an errand"</button>
  }
}
