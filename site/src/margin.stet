// Notes beside the prophecies: what you've made true so far, and how fate works.
import ./game
import ./marks { Bearer }
import ./wording { bearer_name, capitalized }

pub view Bestowals() {
  ledger = game.day.household.ledger

  if ledger.entries.is_empty() { return }

  <section class="note" aria-label="True from now on">
    <h3>"True from now on"</h3>
    <ul class="bestowals">
      for bearer in Set.of(ledger.entries.map(entry => entry.bearer)) key bearer {
        labels =
          ledger.entries.filter(entry => entry.bearer == bearer).map(entry => entry.mark.label)
        <li>"{capitalized(bearer_name(bearer, ledger))}: "<b>{labels.join(" · ")}</b></li>
      }
    </ul>
  </section>
}

pub view Primer() {
  <details class="note" open={game.day.weekday is :monday | :second_monday}>
    <summary>"How fate works"</summary>
    <ul class="primer">
      <li>
        "A prophecy ends when "
        <b>"one event"</b>
        " matches every phrase. Beside each phrase is whoever could answer it."
      </li>
      <li>
        "The "
        <b class="grim">"red thread"</b>
        " is the nearest grim reading, and the "
        <b class="gold">"gold"</b>
        " the nearest harmless one. Each pin is a door to pass and each eye an omen to be seen, at a step apiece. The deed is one more."
      </li>
      <li>
        "If a prophecy must go "
        <b>"unseen by"</b>
        " someone, whoever else in the mishap's room bears that description is an "
        <b>"onlooker"</b>
        ", and is marked with spectacles. It can't come true until they've all gone, so each adds a step. Before the omens, fate shows them out, one door toward the Hall, or from the Hall to the Kitchen. Nobody who mustn't see it can be its witness."
      </li>
      <li>
        "After each move of yours, fate takes one step on the reading that needs "
        <b>"the fewest"</b>
        ". A tie goes to the grim one."
      </li>
      <li>
        "Sending someone to any room, doing a chore and bestowing a title each cost "
        <b>"one errand"</b>
        ". Waiting is free."
      </li>
      <li>
        "Once a thing or an animal has had its harmless mishap, and no other prophecy could need it as a subject, a witness or an onlooker, it's cleared away until morning, and a "
        <b>"wreath"</b>
        " marks the spot."
      </li>
    </ul>
  </details>
}
