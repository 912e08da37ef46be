// The family chronicle, to read, copy or turn back through.
import icons { Icon }
import widgets/dialog
import ./annals { Passage, as_plain_text, dateline, epilogue, passages, recorded, stewardship }
import ./art/tableau { Tableau }
import ./game
import ./lore { heading }
import ./marks { Weekday }
import ./pace
import ./saga { Chapter }
import ./scroll { Glosses }
import ./wording { day_name }

pub var is_open = false

pub fn open() {
  game.put_down()
  pace.dismiss_verdict()
  @is_open = true
}

pub fn close() { @is_open = false }

pub view Chronicle(on.turn_back: Weekday) {
  var notice = ""

  action copy_text() {
    skip if running

    @notice = if await Clipboard.write(as_plain_text(game.saga)) {
      "Copied."
    } else {
      "This browser wouldn't copy it."
    }
  }

  chapters = recorded(game.saga)

  <dialog.Dialog aria-label="The chronicle" class="wide" on.close={close()}>
    <div class="book parchment" tabindex="-1" autofocus>
      <h2>{annals.title}</h2>
      if chapters.is_empty() {
        <p class="blank">
          "The first page is blank. The chronicler has sharpened his pen, and is watching the stairs."
        </p>
      }
      for chapter in chapters key chapter.day.weekday {
        <ChapterView chapter={chapter} on.turn_back={on.turn_back(chapter.day.weekday)}/>
        if chapter.completes_week() {
          <p class="epilogue">{epilogue(chapter.day.weekday.week)}</p>
        }
      }
    </div>
    <footer>
      <span role="status">{@notice}</span>
      <button disabled={chapters.is_empty()} on.click={copy_text()}>
        <Icon name={icons.clipboard_copy}/>"Copy the text"
      </button>
      <button class="primary" on.click={close()}>"Close"</button>
    </footer>
  </dialog.Dialog>
}

view ChapterView(chapter: Chapter, on.turn_back) {
  weekday = chapter.day.weekday

  <section>
    <h3><small>{dateline(weekday)}</small>" "{heading(weekday)}</h3>
    <p class="stewardship">{stewardship(chapter, game.saga)}</p>
    for passage in passages(chapter) { <PassageView passage={passage} weekday={weekday}/> }
    <button class="plain return" on.click={on.turn_back()}>
      "Return to {day_name(weekday, game.day.weekday)} morning"
    </button>
  </section>
}

view PassageView(passage: Passage, weekday: Weekday) {
  <div class="passage">
    <Tableau matches={passage.matches}/>
    <div>
      <p><em>{passage.foretelling()}</em>" "{passage.account()}</p>
      <details>
        <summary>"How it matched"</summary>
        for found in passage.matches key found.prophecy {
          <Glosses found={found} weekday={weekday}/>
        }
      </details>
    </div>
  </div>
}
