# Let the Toast Fall

A golden one shall fall face down before the master of the house. That could be the heir, or it could be toast.

This is a puzzle game for the browser. You are the steward of Nether Fretting for two weeks, of thirteen prophecies each. Each will come true to the letter, so your job is to make some trivial event fit every word before fate gets to the grim one. The family chronicle records it all with a straight face.

## Start the game

Run this in the project's folder, and open http://127.0.0.1:8080.

    stet run --watch

The game is written in Stet, whose pages are experimental. It needs Node 22.15 or later, and has only been tried in Chromium.

## Win the first Monday

A new game opens with the prophecy of the golden one. A red thread shows how fate means to fulfill it: Edmund will pitch down the stairs in front of Lord Thrupp. The thread's count is 6, which is how many steps fate needs.

1. Click the bread in the Kitchen, and then click "Have it toasted, in the Kitchen". The toast is now a golden one too, so a gold thread appears. Fate takes a step, which leaves the red count at 5 and the gold at 7.
2. Click the toast, and then click "Dining Room" beside "Send to". Fate takes another step, which leaves the red count at 4 and the gold at 5.
3. Click Lord Thrupp, and then click "Dining Room" again. The gold thread is now the shorter, so fate follows it. That leaves the red count at 3 and the gold at 1.
4. Click "Wait a step". The toast slides off the table, and the page says "The prophecy is discharged".
5. Click "On to Tuesday".

## How to play

- **Read the threads.** A *reading* is one way for a prophecy to come true: a mishap that fits it, and a witness if it asks for one. The red thread is the nearest grim reading, and the gold thread is the nearest harmless one.
- **Run errands.** Click someone or something and give an order, or drag them to a room. You can send them to any room, do a chore such as toasting the bread, or bestow the day's one title. Each of those costs an errand, and you have only a few. Some of the household won't be sent.
- **Fate answers each move with one step,** on the reading that needs the fewest. Waiting is a move that costs no errand, and "Let fate run" waits until something happens.
- **Win the day.** A harmless mishap that matches every phrase of a prophecy *discharges* it, and the day is won when all of its prophecies are discharged. A grim mishap is a *doom*, and ends the day.
- **Choose your titles with care.** Whatever you make true stays true, and later prophecies use it.
- **If you're stuck,** take back an errand, begin the day again, or ask Nanny.

The game is saved in your browser as you go.

## The rules in full

### Fate's step

- A reading needs a step for each door that its subject and its witness must pass, one for each onlooker, one for each omen, and one for the deed.
- Fate brings the subject and then the witness, a door at a time. It then shows the onlookers out, shows the omens, and does the deed. Omens that have been seen stay seen.
- With several prophecies pending, fate takes its one step on the nearest reading of any of them.
- A tie goes to the grim reading. Between two grim ones, or two harmless ones, it goes to the prophecy that's higher on the page. Within one prophecy it goes to the mishap that comes first in mishaps.stet, and then to the witness who comes first in cast.stet. The threads, and the witness named in a match, go by the same order.
- Nobody is the witness of their own mishap, and a mishap happens at most once a day.

### Titles and descriptions

- A title doesn't displace its first holder, so there can be several masters of the house.
- Some events of the first week leave a description behind, and none of the second does. Monday's toast is "one who has fallen" ever after.
- If the first Friday leaves Sir Hugo in mourning, he begins that Sunday in the Kitchen and can be sent that day. He answers "one who mourns" in grim readings and harmless ones alike. Otherwise he stays away.
- Winning the first Sunday leads on to the second week, in which all that you bestowed is still true, and is dated "last Wednesday" and so on. A match is dated from its own day, so the chronicle's first week still says "on Monday" when it's read in the second.

### Unseen by

In the second week, a prophecy may end with "unseen by" and a description. An *onlooker* is anyone or anything in the mishap's room that bears that description, apart from the mishap's own subject.

- The phrase is matched only if there's no onlooker at the moment of the deed, whether the reading is grim or harmless.
- Fate shows out one onlooker at a time, even one who won't be sent, through one door toward the Hall, or from the Hall to the Kitchen. They go in the order of cast.stet.
- If the prophecy also says "before", whoever bears both descriptions can't be its witness.
- The scroll's sum counts the onlookers, and the thread marks each one in the house with a pair of spectacles.
- Beside the phrase, the match lists every bearer at home but the subject, each with the room that they were in at that moment.

### Wreaths

A thing or an animal that has had a harmless mishap is *cleared away* until morning, as soon as it's no longer needed. A wreath then stands where the mishap happened, or where the later one did if it had two.

- It's needed while a prophecy that's yet to be discharged could have it as its subject, its witness or an onlooker. So the first Wednesday's cat stays after it's carried out, as a master for the crowned head, and the second Thursday's toast stays for its second mishap. Its wreath comes with the harmless mishap that ends the last such prophecy, whoever that befalls.
- Neither you nor Nanny can run an errand for what's been cleared away. An older save may have such an errand. It still loads and is still spent, and the wreath stays where the mishap happened.
- Clicking a wreath, or dropping someone on it, is the same as doing so to its room.

### Going back

- Taking back an errand, or returning to an earlier morning, unwinds all that followed, titles included. It's the only way that play can lose one.
- The row of days leads back to a morning of the present week, and the chronicle leads back to a morning of either. Both ask first.
- When Nanny sees no way to win, she says to take back an errand. If you've run none today, she says to begin the day again, and her button returns to its morning.
- "Tear out the pages", and a doomed day's "Begin … again", ignore a tap or a click that comes within a second and 40 pixels of another. A later one works, and so does the keyboard at any time. Nanny's "Begin … again" takes any tap, since she only offers it when there's no errand to lose.

### The page

- On a day with several prophecies, the scrolls are numbered I, II and III from the top, all day. Each thread has its prophecy's numeral beside its count, and the prophecies that a phone repeats above the house have theirs too.
- You can *point* at a prophecy to see its own threads, even while fate runs. Tap its scroll, tab to it, or rest the mouse on it. A swipe doesn't point at a scroll, or undo a tap on one.
- Playing ends pointing, and brings back fate's own threads until you point afresh. That means picking up a figure, dragging one, making a move or going back. Pressing "Let fate run" counts as a move, and the steps that follow don't.
- A verdict, or Nanny's advice, takes the focus on its words and not on a button, so one key press too many does nothing. Tab reaches the buttons.
- Beside the scrolls, the house and the tray stay put if they fit in the window together. If they don't, they scroll with the page until the whole tray is in view, and stay there. A tray that then grows, to show a figure's orders, pushes the house up.
- A discharge sounds four rising notes, and a doom four falling ones. The Mute button, in any tab, mutes the game, and cuts off the notes that are sounding or about to start.

### Spoiled saves

A save is *spoiled* if it's cut short, has a word that can't be read, or breaks the rules. It costs only what lies at or after the damage.

- The page tells you first. Before anything is saved over the old text, that's set aside in the browser's storage, as `week.unread`.
- Play goes on from just before the first move or morning that can't be read or played. Half a move counts as unreadable, and a morning counts as read once its list of moves has opened. Only a save with nothing usable at its start begins at the first Monday.
- If a page is already open when its save stops being a list of moves, it keeps the game that it has, and saves that with your next move. If the save is still such a list, but breaks the rules, the page goes on from just before the break.

## Known faults and limits

These four small faults have yet to be fixed.

- If Nanny is left open while another tab wins the day, she says to take back an errand.
- A doom's or a discharge's notes still play if the errand is taken back while fate considers.
- Names overlap when seven figures share the Garden.
- A button that appears under a resting mouse shows its forecast in place of fate's answer.

These two limits are accepted.

- A browser that's killed can lose the last minute of play.
- Nanny's search can miss a plan, so when she sees no way there may still be one. Wait four times on the first Saturday, and after some earlier choices she says to begin the day again, though it can still be won.

## What is proved, and what is only tested

    stet prove    # proves the claims
    stet test     # runs the tests, some of them in Chromium

The proofs are about the rules. Apart from muting, nothing is proved of what the page draws or what its buttons do, so it's only tested that a button makes the move that it names, once. What's proved of a turn holds for `Day.play` and `Saga.play`, which the page calls. The proofs suppose that memory doesn't run out, and take the tables as given: the doors, the birthrights, the mishaps, the prophecies and the mornings.

**A prophecy is discharged only when one event matches all of its phrases, and the match is shown.**
- Proved: each of the morning's prophecies stays pending until it has a match, and gets only one. In a match the deed is the one foretold, and the subject, the room and the witness each bear their description.
- Proved: a new match is of the mishap that has just happened, and goes by what was true at that moment. Its subject and its witness were both in the room, and its omens had been seen. A mishap ends every pending prophecy that it matches.
- Proved: a day is won just when each of its prophecies has a harmless match, and the next day can't begin until then. No mishap of one of the family counts as harmless.
- Proved: a match pairs each description with whoever answered it, and the chronicle is given every match.
- The wording of a match is only tested, and so is its being shown in a dialog, on its scroll and in the chronicle.

**A prophecy that says "unseen by" never comes true with an onlooker in the room.**
- Proved: no match, grim or harmless, had an onlooker at the moment of the deed. Its witness doesn't bear the description that mustn't see.
- Proved: a match lists everyone at home who bears that description, apart from its subject, each with the room that they were in.
- It's only tested that the page shows that list, counts the onlookers in the scroll's sum, and marks every one of them.

**Fate picks the fitting reading that needs the fewest further steps.**
- Proved: after each move, fate chooses a fitting reading, and no other needs fewer steps. Onlookers are counted, and doors are counted along the shortest walk. A tie is broken as "Fate's step" says.
- Proved: until the day is won or doomed there's always a grim reading to choose, and the rules can't crash or hang in a turn.
- Proved: fate then takes exactly one step, which leaves one fewer. It first brings the subject and the witness, a door at a time. It then shows the onlookers out as "Unseen by" says, then shows the omens, and does the deed last.
- Proved: the reading that fate follows is the red thread's or the gold thread's, as they stand after your move. That thread is the one marked as favored, and has the true room and count. If you only wait, fate keeps to it, and that very event becomes the match. One prophecy's own threads are its nearest readings.
- It's only tested that the subject is brought before the witness, and that the scrolls are in the order that breaks a tie. So are the forecasts, and the drawing of the threads, their pins and their numerals.
- It's only tested that, unless you're pointing at a prophecy, the house shows the thread that fate is following, marked as favored, with its true count.

**Any title or description that you bestow stays true for later prophecies.**
- Proved: a chore or a title makes its description true, and your move makes nothing else true. No turn and no night's sleep makes anything untrue.
- Proved: taking back leaves the game just as it was before the last errand, with every earlier title. Returning to a morning keeps the days before it, and all that was true when it began.
- Proved: any game that can be played loads from its list of moves just as it was, so long as the rules and the tables haven't changed since.
- Writing that list as JSON, keeping it in the browser, and loading an older save are only tested.
- It's only tested which description an event leaves behind, and that it leaves no other.
- It's only tested that whoever was given a title or a description is at home whenever a later prophecy names it, "unseen by" included. That's tried on every morning that can be reached.

**The house shows everyone who's at home exactly once, as a figure or as a wreath.**
- Proved: everyone at home is given one place, which is their own room or else their wreath's. A wreath's room is one where a harmless mishap befell its figure today. None of the family has a wreath.
- Proved: nobody who's cleared away is the subject, the witness or an onlooker of any reading that fate could choose. Only a harmless mishap clears anybody away. Once a day is won, everyone who had a mishap has a wreath.
- Wreaths aren't saved, but are worked out from the day as it stands. So what's proved above of loading and taking back covers them too.
- It's only tested that the house draws each of them just once, in that place. So is the rest of what "Wreaths" says.

**A muted game is silent, and a doom never sounds like a discharge.**
- Proved: no part of the page asks the speaker for a note while the game is muted. That rests on Stet's model of a page's state, which is experimental.
- The tunes and the Mute button are only tested, by listening in the speaker's place. No test hears what the browser makes of a note.

**All the rest is only tested.**
- Days are played from every morning that can be reached, beside a plain model that shares none of the rules' code. That checks who is where each morning, and which errands you may run.
- No choice leaves a later day impossible. The tests list every set of titles and descriptions that a morning of either week could begin with, up to 1,296 of them, and play a winning plan from each, with no errand for anything that's been cleared away.
- Along two fortnights that the tests win, no day after the second Monday can be won in two errands, and none gives more than five. Your Admiral decides which harmless mishap can win the second Tuesday, your Master the Wednesday, and your French room the Thursday.
- A spoiled save costs no more than "Spoiled saves" says. The reading of its text is tried with damage at every character of two fortnights' saves.
- The chronicle tells each errand as things stood at the time.
- Nanny's advice, followed from the first Monday, wins both weeks.
- "Win the first Monday" runs just as shown, and the page does all else that's said above.

Nanny's speed was only measured by hand. In Chromium, her slowest answer took about a second, on the second Sunday.

## The code

It's all in site/src. There, as here, a *week* is seven days, and the *game* is all the play so far, which the type `Saga` holds. A day is *won*, and a game is *saved* in the browser. A *fortnight* is a test's list of winning moves for all fourteen days.

| Files | What they have |
|-|-|
| house, cast, mishaps, mornings | The rooms, who lives there, what can befall them, and the fourteen mornings |
| marks, prophecy, day, saga | The rules of titles, of a match, of one day and of the whole game, with their claims |
| fate, turn | What fate may choose and what one turn may do, as spec functions for the claims |
| fate/ | The code that lists readings, ranks them and takes fate's step |
| wreaths | Who is cleared away, and where the house shows everyone |
| suspects | Who a phrase could mean, and what could befall a figure |
| counsel | The search behind Nanny's advice |
| lore, wording, annals | The words |
| floor_plan, thread, art/ | The drawing |
| game | The game as the page shows it, and all that a player can do to it |
| save, salvage | The save and its recovery, and what can be kept of a spoiled one |
| pace | The pause before fate's answer, and the verdict that's due |
| attention, drag, taps | What's held and pointed at, dragging, and double taps |
| sound, speaker | Which notes are played, and the port that plays them |
| ways, turning_back | The buttons that lead back and onward, and the question before pages are torn out |
| app and the rest | The other views |

A file's tests are in the .tests file of the same name. A rule that spans files has a .tests file to itself: double_tap, hugo, keyboard, layout, numerals, pointing, second_week, unseen and wreaths_page. These files serve the rest.

| Test files | What they have |
|-|-|
| fortnights | The known fortnights, and the games and saves along them |
| page_steps, pointer_steps | Opening the page and playing it, and pressing and dragging by mouse or finger |
| model, samples | The plain model, and the mornings and moves that the rules are tried on |

The page uses Stet's look, icons, dialogs and popover. It leaves out these parts:
- extra/undo keeps copies in memory. Here the saved list of moves is already the history, and taking back has to work after a reload.
- `dialog.confirm` can't say which click agreed, so the question about turning back is an `AlertDialog` with buttons of its own.
- extra/sortable orders rows in lists, and figures are dragged within one SVG drawing.
- extra/zoomable would take the drags that move figures. A phone gets a row of portraits to pick from instead.
- Tooltips and toasts come and go. Forecasts and fate's answers share one line below the house, where they cover no thread.
