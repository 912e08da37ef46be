// The title, the days of the week, and the way to the chronicle.
import icons { Icon }
import ./chronicle
import ./game
import ./marks { Weekday }
import ./sound
import ./turning_back { turn_back_to }

pub view Masthead() {
  week = game.day.weekday.week

  <header class="masthead">
    <h1>"Let the Toast Fall"</h1>
    <nav aria-label="The week">
      <span class="week">{week.title}</span>
      for weekday in week.days() { <DayButton weekday={weekday}/> }
    </nav>
    <div class="tools">
      <button
        class="ghost icon"
        aria-label={if sound.is_on { "Mute" } else { "Unmute" }}
        on.click={sound.toggle()}
      >
        <Icon name={if sound.is_on { icons.volume_2 } else { icons.volume_x }}/>
      </button>
      <button class="ghost" on.click={chronicle.open()}>
        <Icon name={icons.book_open}/>"Chronicle"
      </button>
    </div>
  </header>
}

view DayButton(weekday: Weekday) {
  today = game.day.weekday
  is_past = Int(weekday) < Int(today)
  has_begun = is_past or (weekday == today and not game.saga.today.turns.is_empty())

  <button
    class="plain day"
    class.past={is_past}
    aria-current={if weekday == today { "step" } else { none }}
    aria-label="Replay {weekday.title}"
    disabled={not has_begun}
    on.click={turn_back_to(weekday)}
  >
    {weekday.title.first_bytes(3)}
  </button>
}
