import ./game
import ./lore { briefing, heading }
import ./scroll { Scroll }
import ./stage { Stage }

view Page() {
  weekday = game.day.weekday

  <div class="game dark">
    <header class="masthead"><h1>"Let the Toast Fall"</h1></header>
    <main>
      <header class="dateline">
        <h2><span>"{weekday.title}: "</span>{heading(weekday)}</h2>
        <p>{briefing(weekday)}</p>
      </header>
      <div class="board">
        <div class="scene"><Stage/></div>
        <button disabled={not game.day.permits(:wait)} on.click={game.make(:wait)}>
          "Wait a step"
        </button>
      </div>
      <section class="scrolls" aria-label="Prophecies">
        for prophecy in game.day.prophecies { <Scroll prophecy={prophecy}/> }
      </section>
    </main>
  </div>
}
