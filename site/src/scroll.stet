// A prophecy on its parchment: who might answer each phrase, and how fate is reading it.
import ./attention
import ./fate { Household, Reading }
import ./game
import ./marks { Weekday }
import ./prophecy { Match, Prophecy }
import ./suspects { suspects }
import ./wording { caption, describe_event, glosses, numeral_of, recital, reckoning, words_of }

pub view Scroll(prophecy: Prophecy) {
  found = game.day.match_for(prophecy)

  <article class="scroll parchment" data-prophecy={prophecy.name} aria-label={recital(prophecy)}>
    if numeral_of(prophecy, game.day) is some(numeral) { <p class="numeral">{numeral}</p> }
    if found is some(proof) {
      <p class="stamp" class.grim={proof.event.mishap.is_grim}>
        if proof.event.mishap.is_grim { "Fulfilled, alas" } else { "Discharged" }
      </p>
      <Glosses found={proof} weekday={game.day.weekday}/>
    } else {
      <Pending prophecy={prophecy} household={game.day.household}/>
    }
  </article>
}

view Pending(prophecy: Prophecy, household: Household) {
  <div
    class="pending"
    tabindex="0"
    // A finger points by tapping, since it also comes and goes whenever it scrolls the page.
    on.pointerup={attention.point_at(prophecy)}
    on.pointerenter={if not event.touch { attention.point_at(prophecy) }}
    on.pointermove={if not event.touch { attention.point_at(prophecy) }}
    on.pointerleave={if not event.touch { attention.point_at(none) }}
    on.focus={attention.point_at(prophecy)}
    on.blur={attention.point_at(none)}
  >
    <dl class="phrases">
      for index, phrase in prophecy.phrases() key index {
        <dt>{words_of(phrase)}</dt>
        <dd class="suspects">
          {suspects(phrase, household).map(bearer => caption(bearer, household.ledger)).join(", ")}
        </dd>
      }
    </dl>
    if game.day.outcome() == :unsettled {
      for reading in household.rivals(prophecy) key reading.is_grim() {
        <ReadingRow reading={reading} household={household}/>
      }
      if household.nearest(prophecy, false) is none {
        <div class="reading absent">
          <span class="steps" aria-hidden="true">"?"</span>
          <p>"No harmless event fits every phrase yet."</p>
        </div>
      }
    }
  </div>
}

view ReadingRow(reading: Reading, household: Household) {
  is_favored = household.favored() == reading

  <div class="reading" class.grim={reading.is_grim()} class.favored={is_favored}>
    <span class="steps" aria-hidden="true">"{household.steps(reading)}"</span>
    <p>
      <span class="sr-only">
        "{if reading.is_grim() { "Grim" } else { "Harmless" }}, in {household.steps(reading).with_noun("step", "steps")}: "
      </span>
      <span class="event">{describe_event(reading.event, household.ledger)}</span>
      <small>
        if is_favored { <strong>"Fate favors this: "</strong> }
        {reckoning(reading, household)}
      </small>
    </p>
  </div>
}

// Each phrase beside what answered it.
pub view Glosses(found: Match, weekday: Weekday) {
  <dl class="phrases glosses">
    for gloss in glosses(found, weekday) {
      <dt>{gloss.words}</dt>
      <dd>
        for (answer, why) in gloss.answers key answer { <b>{answer}</b>" "<small>{why}</small> }
      </dd>
    }
  </dl>
}
