// Keeps the game in the browser, and recovers it when its save is spoiled. `is_spoiled` brings up
// the `Spoiled` dialog, and dismissing that leads to `recover`.
import json
import storage
import widgets/dialog
import ./day { Move }
import ./leaf { Account, Leaf }
import ./saga { Saga }
import ./salvage { salvage }

// This holds both weeks. Browsers already have saves under this name, so it can't change.
const save_key = "week"

// `on.outside_change` runs when another tab has changed the game.
pub helper saved_game(on.outside_change) {
  live slot = storage.slot(save_key, Saga(), on.outside_change: on.outside_change())
  pub live saga = @slot.value

  pub fn change<R: Owned>(make_change: pure fn(edit Saga) -> R) -> R { @slot.change(make_change) }

  // The slot stays unreadable until something is written, which a full disk can put off for good.
  var is_recovered = false
  pub live is_spoiled = @slot.is_unreadable and not @is_recovered

  // This is only here for its handler. Another tab may spoil the save again, and the slot itself
  // doesn't report a text that it can't read.
  live _other_tabs = storage.watch(save_key, on.outside_change: @is_recovered = false)

  // This is only false while the page has shown nothing but word of a spoiled save.
  var has_shown_a_game = false

  task note_game_shown {
    run while not @is_spoiled

    @has_shown_a_game = true
  }

  // Replaces a spoiled save with as much of it as still plays. The slot keeps a copy of the old
  // text.
  pub fn recover() {
    @is_recovered = true
    text = Storage.get(:local, save_key) else return

    // A game that's already open is a better guess than what's left of a garbled text.
    if @has_shown_a_game and json.try_decode<List<List<Move>>>(text) is none { return }
    @slot.set(salvage(text))
  }
}

// This is modal, so that no move can replace the save first.
pub view Spoiled(on.dismiss) {
  title = "Some pages are spoiled"

  <dialog.AlertDialog aria-label={title} on.close={on.dismiss()}>
    <Leaf title={title}>
      view choices() {
        <button class="primary" on.click={on.dismiss()}>"Go on from there"</button>
      }
      <Account>
        "Your saved week can't all be read. Perhaps the game has changed since you played it. Everything before the first spoiled page will be kept."
      </Account>
    </Leaf>
  </dialog.AlertDialog>
}
