# Let the Toast Fall

A golden one shall fall face down before the master of the house. That could be the heir, or it could be toast.

You are the steward of Nether Fretting for two weeks, of thirteen prophecies each. Each will come true to the letter, so your job is to make some trivial event fit every word before fate gets to the grim one. The family chronicle records it all with a straight face.

    stet run --watch    # serves the page at http://127.0.0.1:8080
    stet test           # runs the tests, some of them in Chromium
    stet prove          # proves the claims

It's written in Stet, whose pages are experimental. It needs Node 22.15 or later, and has only been tried in Chromium.

## How to play

- **Read the threads.** The red one is the nearest grim reading, and the gold one the nearest harmless reading. A reading needs a step for each door that its subject and its witness must pass, one for each onlooker, one for each omen, and one for the deed. On a day with several prophecies, the scrolls are numbered I, II and III from the top, all day, and each thread has its prophecy's numeral beside its count. So do the prophecies that a phone repeats above the house.
- **Point at a prophecy to see its own threads.** Tap its scroll, tab to it, or rest the mouse on it, even while fate runs. Picking up a figure, dragging one or making any move brings back fate's own threads, until you point at a scroll afresh.
- **Run errands.** Click someone or something and give an order, or drag them to a room. You can send them anywhere, do a chore such as toasting the bread, or bestow the day's one title. Each costs an errand, and you have only a few. Some of the household won't be sent.
- **Fate answers** each move with one step. Waiting costs no errand.
- **A wreath marks what's over and done with.** Once a thing or an animal has had its harmless mishap and played its part, it's cleared away until morning, and a wreath stands where the mishap happened. Clicking a wreath, or dropping someone on it, is the same as doing so to its room.
- **If you're stuck,** take back an errand, or ask Nanny.
- **A saved Sunday leads on to the second week,** in which all that you bestowed is still true, and is dated "last Wednesday" and so on. The row of days shows the present week, and the chronicle leads back to either.
- **A double tap never tears out a day.** "Tear out the pages", and a lost day's "Begin … again", ignore a tap or a click that comes within a second of another on the same spot. A later one works, and so does the keyboard at any time.
- **The game is saved** in your browser as you go. A browser that's killed can lose the last minute of play.

### Spoiled saves

A damaged save costs only what lies at or after the damage, whether it's cut short, has a word that can't be read, or breaks the rules.

- The page tells you first. Before anything is saved over the old text, it's set aside in the browser's storage, as `week.unread`.
- Play goes on from just before the first move or morning that can't be read or played. Half a move counts as unreadable, and a morning counts as read once its list of moves has opened.
- Only a save with nothing usable at its start begins at the first Monday.
- If a page is already open when its save stops being a list of moves, it keeps the week that it has, and saves that with your next move. If the save is still such a list, but breaks the rules, the page goes on from just before the break.

### Unseen by

In the second week, a prophecy may end with "unseen by" and a description. An *onlooker* is anyone or anything in the mishap's room that bears that description, apart from the mishap's own subject.

- The phrase is matched only if there's no onlooker at the moment of the deed, whether the reading is grim or harmless.
- Each onlooker adds a step to the reading. The scroll's sum counts them, and the thread marks each one in the house with a pair of spectacles.
- Fate brings the subject and the witness, then shows the onlookers out, then shows the omens, and then does the deed. Omens that have been seen stay seen.
- Fate shows out one onlooker at a time, even one who won't be sent, through one door toward the Hall, or from the Hall to the Kitchen. They go in the order of cast.stet.
- If the prophecy also says "before", whoever bears both descriptions can't be its witness.
- Beside the phrase, the match lists every bearer at home but the subject, each with the room that they were in at that moment.

## The rules that it keeps

The proofs are about the rules, and not about what the page draws or what its buttons do. "Where the proofs stop", below, holds for all of them.

**A prophecy is discharged only when one event matches all of its phrases, and the match is shown.**
- Proved: each of the morning's prophecies stays pending until it has a match, and gets only one. In a match the deed is the one foretold, and the subject, the room and the witness each bear their description.
- Proved: a new match is of the mishap that has just happened, and goes by what was true at that moment. Its subject and its witness were both in the room, and its omens had been seen. A mishap ends every pending prophecy that it matches.
- Proved: a day is won just when each of its prophecies has a harmless match, and the next day can't begin until then. No mishap of one of the family counts as harmless.
- Proved: a match pairs each description with whoever answered it, and the chronicle is given every match.
- Only tested: the wording of a match, and that it's shown in a dialog, on its scroll and in the chronicle.

**A prophecy that says "unseen by" never comes true with an onlooker in the room.**
- Proved: no match, grim or harmless, had an onlooker at the moment of the deed. Its witness doesn't bear the description that mustn't see.
- Proved: a match lists everyone at home who bears that description, apart from its subject, each with the room that they were in.
- Only tested: that the page shows that list, counts the onlookers in the scroll's sum, and marks every one of them.

**Fate picks the fitting reading that needs the fewest further steps.**
- Proved: after each move, fate chooses a fitting reading, and no other needs fewer steps. Onlookers are counted, and doors are counted along the shortest walk. A tie is broken as "Where the brief was silent" says.
- Proved: until the day is won or lost there's always a grim reading to choose, and the rules can't crash or hang in a turn.
- Proved: fate then takes exactly one step, which leaves one fewer. It first brings the subject and the witness, a door at a time. It then shows the onlookers out as "Unseen by" says, then shows the omens, and does the deed last.
- Proved: the reading that fate follows is the red thread's or the gold thread's, as they stand after your move. That thread is the one marked as favored, and has the true room and count. If you only wait, fate keeps to it, and that very event becomes the match. One prophecy's own threads are its nearest readings.
- Only tested: that the subject is brought before the witness, and that the scrolls are in the order that breaks a tie. So are the forecasts, and the drawing of the threads, their pins and their numerals.
- Only tested: unless you're pointing at a prophecy, the house shows the thread that fate is following, marked as favored, with its true count.

**Any title or description that you bestow stays true for later prophecies.**
- Proved: a chore or a title makes its description true, and your move makes nothing else true. No turn and no night's sleep makes anything untrue.
- Proved: taking back leaves the game just as it was before the last errand, with every earlier title. Returning to a morning keeps the days before it, and all that was true when it began.
- Proved: any game that can be played, of one week or two, loads from its list of moves just as it was, so long as the rules and the tables haven't changed since.
- Only tested: writing that list as JSON, keeping it in the browser, and loading one that an earlier version saved.
- Only tested: which description an event leaves behind, and that it leaves no other.

**The house shows everyone who's at home exactly once, as a figure or as a wreath.**
- Proved: everyone at home is given one place, which is their own room or else their wreath's. A wreath's room is one where a harmless mishap befell its figure today. None of the family has a wreath.
- Proved: nobody who's cleared away is the subject, the witness or an onlooker of any reading that fate could choose. Only a harmless mishap clears anybody away. Once a day is won, everyone who had a mishap has a wreath.
- Wreaths aren't saved, but are worked out from the day as it stands. So what's proved above of loading and taking back covers them too.
- Only tested: that the house draws each of them just once, in that place. A wreath is laid as soon as its figure has played its part, goes by the later of two mishaps, and stays until morning. Neither you nor Nanny can run an errand for what's been cleared away.

**A muted game is silent, and a doom never sounds like a discharge.**
- Proved: no part of the page asks the speaker for a note while the game is muted. That rests on Stet's model of a page's state, which is experimental.
- Only tested, by listening in the speaker's place: a discharge is four rising notes, and a doom four falling ones. The Mute button, in any tab, mutes the game, and cuts off the notes that are sounding or about to start. No test hears what the browser makes of a note.

**Where the proofs stop.** They take the tables as given: the doors, the birthrights, the mishaps, the prophecies and the mornings. They suppose that memory doesn't run out. What's proved of a turn holds for `Day.play` and `Saga.play`, which the page calls. Apart from muting, nothing is proved of the page itself, so it's only tested that a button makes the move that it names, once.

Also only tested:
- Who is where each morning, and which errands you may run. Days are played from every morning that can be reached, beside a plain model that shares none of the rules' code.
- No choice leaves a later day impossible. The tests list every set of titles and descriptions that a morning of either week could begin with, up to 1,296 of them, and play a winning plan from each, with no errand for anything that's been cleared away.
- Along the two fortnights that the tests win, no day after the second Monday can be won in two errands, and none gives more than five. Your Admiral decides which harmless mishap can win the second Tuesday, your Master the Wednesday, and your French room the Thursday.
- All that "Spoiled saves" says. The reading of a damaged text is tried at every character of two fortnights' saves.
- Whoever was given a title or a description is at home whenever a later prophecy names it, "unseen by" included, on every morning that can be reached. The proofs only say that it's still true of them.
- A double tap or click tears out no day.
- The chronicle tells each errand as things stood at the time.
- Nanny's advice, followed from the first Monday, wins both weeks. Her search can miss a plan, so when she sees no way there may still be one. Wait four times on the first Saturday, and after some weeks she says to begin the day again, though it can still be won.
- Everything else that the page does.

Nanny's speed was only measured by hand. In Chromium, her slowest answer took about a second, on the second Sunday.

## Where the brief was silent

- A tie goes to the grim reading. Between two grim ones, or two harmless ones, it goes to the prophecy that's higher on the page. Within one prophecy it goes to the mishap that comes first in mishaps.stet, and then to the witness who comes first in cast.stet. The threads, and the witness named in a match, go by the same order.
- With several prophecies pending, fate takes one step on the nearest reading of any of them.
- Nobody is the witness of their own mishap, and a mishap happens at most once a day.
- A title doesn't displace its first holder, so there can be several masters of the house.
- Some events leave a description behind. Monday's toast is "one who has fallen" ever after. No event of the second week leaves one.
- If the first Friday leaves Sir Hugo in mourning, he begins that Sunday in the Kitchen and can be sent that day. He answers "one who mourns" in grim readings and harmless ones alike. Otherwise he stays away.
- A match is dated from its own day. So the chronicle's first week still says "on Monday" when it's read in the second.
- A thing or an animal hasn't played its part while a prophecy that's yet to be discharged could have it as its subject, its witness or an onlooker. So the first Wednesday's cat stays after it's carried out, as a master for the crowned head, and the second Thursday's toast stays for its second mishap. Its wreath comes with the harmless mishap that ends the last such prophecy, whoever that befalls.
- Whoever has had two harmless mishaps in a day gets one wreath, in the room of the later one.
- A game that was saved before there were wreaths may have spent an errand on something that's now cleared away. That errand still loads and is still spent, and the wreath stays where the mishap happened.
- Taking back an errand, or returning to an earlier morning, unwinds all that followed, titles included. It's the only way that play can lose one.
- When Nanny sees no way, she says to take back an errand. If you've run none today, she says to begin the day again, and her button returns to its morning.
- A swipe doesn't point at a scroll, or undo a tap on one. Pressing "Let fate run" counts as a move, and the steps that follow don't.
- Two taps are on the same spot if they're within 40 pixels. Nanny's own "Begin … again" takes any tap, since she only offers it when there's no errand to lose.
- Beside the scrolls, the house and the tray stay put if they fit in the window together. If they don't, they scroll with the page until the whole tray is in view, and stay there. A tray that then grows, to show a figure's orders, pushes the house up.
- A verdict, or Nanny's advice, takes the focus on its words and not on a button, so one key press too many does nothing. Tab reaches the buttons.

## The code

It's all in site/src.

| Files | What they have |
|-|-|
| house, cast, mishaps, week | The rooms, who lives there, what can befall them, and the fourteen mornings |
| marks, prophecy, fate, day, saga | The rules and their claims |
| turn | All that one turn may do, for the claims |
| wreaths | Who is over and done with, and where the house shows everyone |
| legible | What can be read of a damaged save |
| counsel | The search behind Nanny's hints |
| lore, wording, annals | The words |
| floor_plan, thread, art/ | The drawing |
| game, drag, taps | The page's state |
| sound, speaker | Which notes are played, and the port that plays them |
| app and the rest | The views |
| model.tests, samples.tests | The plain model, and the mornings and moves that it's tried on |
| week.tests | How hard the second week's days are, and how the first week's choices change them |

The page uses Stet's look, icons, dialogs and popover. It leaves out these parts:
- extra/undo keeps copies in memory. Here the saved list of moves is already the history, and taking back has to work after a reload.
- `dialog.confirm` can't say which click agreed, so the question about turning back is an `AlertDialog` with buttons of its own.
- extra/sortable orders rows in lists, and figures are dragged within one SVG drawing.
- extra/zoomable would take the drags that move figures. A phone gets a row of portraits to pick from instead.
- Tooltips and toasts come and go. Forecasts and fate's answers share one line below the house, where they cover no thread.
