import widgets/dialog
import ./chronicle
import ./game
import ./masthead { Masthead }
import ./lore { briefing, heading }
import ./scroll { Scroll }
import ./stage { Stage }
import ./tray { Tray }
import ./verdict { Verdict }

view Page() {
  weekday = game.day.weekday

  <div class="game dark" on.keydown.escape={game.hold(none)}>
    <Masthead/>
    <main>
      <header class="dateline">
        <h2><span>"{weekday.title}: "</span>{heading(weekday)}</h2>
        <p>{briefing(weekday)}</p>
      </header>
      <div class="board">
        <div class="scene"><Stage/></div>
        <Tray/>
      </div>
      <section class="scrolls" aria-label="Prophecies">
        for prophecy in game.day.prophecies { <Scroll prophecy={prophecy}/> }
      </section>
    </main>
    if chronicle.is_open { <chronicle.Chronicle/> }
    <dialog.ConfirmDialog/>
    if game.verdict is some(mishap) { <Verdict mishap={mishap}/> }
  </div>
}
