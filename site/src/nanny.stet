// Hints: first the idea, and then, if you ask, the very next move.
import icons { Icon }
import widgets/floating
import widgets/menus
import ./counsel { find_plan }
import ./game
import ./lore { nudge }
import ./ways { BeginAgain }
import ./wording { describe_advice }

pub view AskNanny() {
  <menus.Popover
    class="ghost"
    popup_label="Nanny's advice"
    placement={floating.Placement { side: :top }}
    disabled={not game.permits(:wait)}
    on.click={game.put_down()}
  >
    view label() { <Icon name={icons.lightbulb}/>"Ask Nanny" }
    <Advice/>
  </menus.Popover>
}

view Advice() {
  var wants_move = false

  <div class="advice">
    <p>"“{nudge(game.day.weekday)}”"</p>
    if @wants_move {
      <NextMove/>
    } else {
      <button on.click={@wants_move = true}>"But what exactly?"</button>
    }
  </div>
}

// Her words take the focus, so that they're read out, and a spare key press doesn't act on them.
view NextMove() {
  day = game.saga.today.day

  if find_plan(day)?.first() is some(move) {
    <p class="next" tabindex="-1" autofocus>"“{describe_advice(move, day)}”"</p>
    <button
      class="primary"
      on.click={
        menus.close_popover()
        game.make(move)
      }
    >
      "Yes, Nanny"
    </button>
  } else if game.saga.today.has_errand() {
    <p class="next" tabindex="-1" autofocus>
      "“I can't see a way from here, dear. I should take something back.”"
    </p>
    <button class="primary" on.click={game.take_back()}>"Take back an errand"</button>
  } else {
    <p class="next" tabindex="-1" autofocus>
      "“I can't see a way from here, dear. I should begin the day again.”"
    </p>

    // You've only waited today, so a double tap here can't cost you an errand.
    <BeginAgain takes_any_tap={true}/>
  }
}
