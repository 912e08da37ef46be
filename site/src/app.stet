import ./saga { Saga }
import ./stage { Stage }

var saga = Saga()

view Page() {
  <div class="game dark">
    <header class="masthead"><h1>"Let the Toast Fall"</h1></header>
    <main>
      <div class="scene"><Stage household={@saga.today.day.household}/></div>
    </main>
  </div>
}
