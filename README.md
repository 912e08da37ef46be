# Let the Toast Fall

A golden one shall fall face down before the master of the house. That could be the heir, or it could be toast.

You are the steward of Nether Fretting for one week and thirteen prophecies. Each will come true to the letter, so your job is to make some trivial event fit every word before fate gets to the grim one. The family chronicle records it all with a straight face.

    stet run --watch    # serves the page at http://127.0.0.1:8080
    stet test           # runs the tests, some of them in Chromium
    stet prove          # proves the claims

It's written in Stet, whose pages are experimental. It needs Node 22.15 or later, and has only been tried in Chromium.

## How to play

- **Read the threads.** The red one is the nearest grim reading, and the gold one the nearest harmless reading. A reading needs a step for each door that its subject and its witness must pass, one for each omen, and one for the deed. Point at a prophecy to see its own threads.
- **Run errands.** Click someone or something and give an order, or drag them to a room. You can send them anywhere, do a chore such as toasting the bread, or bestow the day's one title. Each costs an errand, and you have only a few. Some of the household won't be sent.
- **Fate answers** each move with one step. Waiting costs no errand.
- **If you're stuck,** take back an errand, or ask Nanny. The week is saved in your browser as you go.

## The rules that it keeps

**A prophecy is discharged only when one event matches all of its phrases, and the match is shown.**
It's proved that a prophecy stays pending until it has a match, and that a match answers every phrase. A new match is of the mishap that has just happened, with its subject and its witness both in the room, and goes by what was true at that moment. A mishap ends every pending prophecy that it matches. What it means to answer a single phrase is only tested, and so is the showing of the match, in a dialog, on its scroll and in the chronicle.

**Fate picks the fitting reading that needs the fewest further steps.**
It's proved that after each move fate chooses a fitting reading, that no other needs fewer steps, and that a grim one wins a tie. Each step that it takes leaves exactly one fewer, the mishap happens on the last, and doors are counted along the shortest walk. That fate always has some reading is tested, and checked on every step. The threads and numbers on the page are only tested.

**Any title or description that you bestow stays true for later prophecies.**
It's proved that a chore or a title makes its description true, that no move and no night's sleep makes anything untrue, and that all that was true at the end of a day is true on every later one.

It's also proved that the next day only begins once every prophecy has had a harmless match, and that no mishap of one of the family counts as harmless.

Only tested:
- No choice leaves a later day impossible. The tests list every set of titles and descriptions that a morning could begin with, up to 72 of them, and find a winning plan for each.
- A saved week loads as it was played, and one that breaks the rules is refused. The page then starts at Monday.
- Nanny's advice, followed from Monday, wins the week. Her search can miss a plan, so when she sees no way there may still be one.
- Everything else that the page does, but for its sounds, which no test listens to.

## Where the brief was silent

- A tie goes to the grim reading. Between two grim ones, or two harmless ones, it goes to the prophecy that's higher on the page. Within one prophecy it goes to the mishap that comes first in mishaps.stet, and then to the witness who comes first in cast.stet. The threads, and the witness named in a match, go by the same order.
- With several prophecies pending, fate takes one step on the nearest reading of any of them.
- Nobody is the witness of their own mishap, and a mishap happens at most once a day.
- A title doesn't displace its first holder, so there can be several masters of the house.
- Some events leave a description behind. Monday's toast is "one who has fallen" ever after.
- Taking back an errand, or returning to an earlier morning, unwinds all that followed, titles included. It's the only way that one is ever lost.

## The code

It's all in site/src.

| Files | What they have |
|-|-|
| house, cast, mishaps, week | The rooms, who lives there, what can befall them, and the seven mornings |
| marks, prophecy, fate, day, saga | The rules and their claims |
| counsel | The search behind Nanny's hints |
| lore, wording, annals | The words |
| floor_plan, thread, art/ | The drawing |
| game, drag, sound | The page's state |
| app and the rest | The views |

The page uses Stet's look, icons, dialogs and popover. It leaves out these parts:
- extra/undo keeps copies in memory. Here the saved list of moves is already the history, and taking back has to work after a reload.
- extra/sortable orders rows in lists, and figures are dragged within one SVG drawing.
- extra/zoomable would take the drags that move figures. A phone gets a row of portraits to pick from instead.
- Tooltips and toasts come and go. Forecasts and fate's answers share one line below the house, where they cover no thread.
