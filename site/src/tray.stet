// Below the house: what fate just did, what's in your hand, and the controls for time.
import icons { Icon }
import ./art/sprite { Portrait }
import ./attention
import ./game
import ./hand { Hand, Order }
import ./house { Room }
import ./lore { last_word }
import ./mornings { morning_of }
import ./nanny { AskNanny }
import ./pace
import ./ways { BeginAgain, Onward }
import ./wording { capitalized, describe_answer, describe_forecast, guidance, name_of }
import ./wreaths { is_cleared }

pub view Tray() {
  <section class="tray" aria-label="Your orders">
    <Ticker/>
    <div class="middle" tabindex="-1">
      if game.day.outcome() != :unsettled {
        <Evening/>
      } else if attention.held is some(figure) {
        <Hand figure={figure} key={figure}/>
      } else {
        <EmptyHand/>
      }
    </div>
    <Controls/>
  </section>
}

view Ticker() {
  last_turn = game.saga.today.turns.last()

  <p class="ticker" role="status">
    if game.forecast is some(day) {
      <span class="forecast">{describe_forecast(day.household)}</span>
    } else if pace.interlude is not none {
      "Fate considers…"
    } else if last_turn is some(turn) {
      <span class="answer" class.grim={turn.answer.reading.is_grim()}>
        {describe_answer(turn.answer, game.day.household.ledger)}
      </span>
    } else {
      "Fate is patient. It takes one step after each move of yours."
    }
  </p>
}

view EmptyHand() {
  day = game.day
  ledger = day.household.ledger

  <p class="guidance">{guidance(day)}</p>
  if day.errands_left > 0 and day.honor is some(mark) {
    if mark == :foreign {
      <div class="honor" role="group" aria-label="Cede a room to France">
        <span aria-hidden="true">"Cede to France, for good:"</span>
        for room in Room.all {
          if game.permits(:honor(:room(room))) {
            <Order move={:honor(:room(room))} aria-label="Cede the {room.title}">
              {room.title}
            </Order>
          }
        }
      </div>
    } else {
      <p class="honor">
        <span>"Today you may name one animal or thing "<b>{mark.label}</b>", for good."</span>
      </p>
    }
  }

  // On a phone the figures in the house are too small to be the only way to pick one up.
  <div class="cast">
    for figure in day.household.rooms.keys() {
      if is_cleared(figure, day) { continue }
      <button
        class="ghost"
        aria-label="Pick up {name_of(figure, ledger)}"
        on.click={game.pick_up(figure)}
      >
        <Portrait figure={figure} ledger={ledger}/>
      </button>
    }
  </div>
}

view Evening() {
  <div class="evening">
    if game.day.outcome() == :doomed {
      <p>"Fate found the worse way. Happily, the ink is not yet dry."</p>
      <BeginAgain/>
    } else {
      <p>
        if game.saga.today.completes_week() {
          {last_word(game.day.weekday.week)}
        } else {
          "Every word has come true, and nobody noticed."
        }
      </p>
      <div class="onward"><Onward/></div>
    }
  </div>
}

view Controls() {
  left = game.day.errands_left
  is_over = not game.permits(:wait)

  <div class="controls">
    <p class="errands">
      <span class="bells" aria-hidden="true">
        for bell in 0..morning_of(game.day.weekday).errands {
          <span class.rung={bell >= left}><Icon name={icons.bell}/></span>
        }
      </span>
      <span class="count">"{left.with_noun("errand", "errands")} left"</span>
    </p>
    <AskNanny/>
    <button class="ghost" disabled={game.saga.today.turns.is_empty()} on.click={game.take_back()}>
      <Icon name={icons.undo_2}/>"Take back"
    </button>
    <button disabled={is_over} on.click={game.make(:wait)}>
      <Icon name={icons.hourglass}/>"Wait a step"
    </button>
    <button
      disabled={is_over}
      on.click={if game.is_fate_running { game.stop_fate() } else { game.let_fate_run() }}
    >
      if game.is_fate_running {
        <Icon name={icons.pause}/>"Hold on"
      } else {
        <Icon name={icons.fast_forward}/>"Let fate run"
      }
    </button>
  </div>
}
