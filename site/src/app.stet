import ./chronicle
import ./game
import ./lore { briefing, heading }
import ./margin { Bestowals, Primer }
import ./masthead { Masthead }
import ./pace
import ./save { Spoiled }
import ./scroll { Scroll }
import ./sound
import ./speaker { Speaker, WebAudio }
import ./stage { Stage }
import ./taps
import ./tray { Tray }
import ./turning_back { TurningBack, turn_back_to }
import ./verdict { Verdict }
import ./wording { numeral_of, recital }

with Speaker = WebAudio {}

// Only `pluck` knows whether the game is muted, so no note may go around it.
claim never uses Speaker.play except [sound.pluck]

view Page() {
  weekday = game.day.weekday

  <div
    class="game dark"
    on.keydown.escape={game.put_down()}
    on.pointerdown={taps.note_press(event)}
    on.pointerup={taps.note_release(event)}
  >
    <Masthead/>
    <main>
      <header class="dateline">
        <h2><span>"{weekday.title}: "</span>{heading(weekday)}</h2>
        <p>{briefing(weekday)}</p>
        <div class="recitals parchment" aria-hidden="true">
          for prophecy in game.day.prophecies {
            <div class="recital">
              if numeral_of(prophecy, game.day) is some(numeral) {
                <span class="numeral">{numeral}</span>
              }
              <q class.done={game.day.match_for(prophecy) is not none}>{recital(prophecy)}</q>
            </div>
          }
        </div>
      </header>
      <div class="board">
        <div class="scene"><Stage/></div>
        <Tray/>
      </div>
      <div class="scrolls">
        for prophecy in game.day.prophecies { <Scroll prophecy={prophecy}/> }
        <Bestowals/>
        <Primer/>
      </div>
    </main>
    if chronicle.is_open { <chronicle.Chronicle on.turn_back={turn_back_to(value)}/> }
    <TurningBack/>
    if pace.verdict is some(mishap) { <Verdict mishap={mishap}/> }
    if game.is_spoiled { <Spoiled on.dismiss={game.recover()}/> }
  </div>
}
