# Reviews

## 2027-01-09, of e3d0d73

Two small bugs, both in the advice that the page gives. None was found in the rules, the wreaths or the saving.

### What was tried

- The built page was played in Chromium beside a new model of README.md's rules, for 7,834 moves and 28 won fortnights, with random errands, dooms, taking back and reloads. Rooms, counts, onlookers, wreaths, witnesses and the save always agreed.
- In 21,000 random days, no wreath moved or went away. Nanny's advice won from all 196 mornings of the first week, and from all of 1,145 random positions in which she saw a way. On the Sundays she answered within a second.
- Double clicks, a held Enter, two fingers, a verdict in the middle of a drag, clicks while fate considers, two tabs at once, the browser's Back, full storage, damaged saves, a killed browser, and windows from 320 to 1,280 pixels wide.

"The usual fortnight" below is `winning_days` in site/src/helpers.tests.

### Bugs

1. **Nanny says to undo a day that has been won in another tab.**
   - Input: on the first Monday, have the bread toasted, and send the toast and then Lord Thrupp to the Dining Room. Click "Ask Nanny" and "But what exactly?", and leave her open. In a second tab, click "Wait a step", which wins the day. Go back to the first tab.
   - Right: she's gone, or says that the day is won. Both tabs play the same game, and the scroll beside her says "Discharged".
   - Seen: she says "I can't see a way from here, dear. I should take something back." Her advice covers the "On to Tuesday" button, and her own button, "Take back an errand", undoes the win in both tabs without asking.

2. **The first Monday's guidance says that the bread is in the Kitchen when it isn't.**
   - Input: in a new game, pick up the bread and send it to the Dining Room, without toasting it.
   - Right: the guidance names the Dining Room, or no room. It's the first instruction that a new player gets, and the house shows the bread there.
   - Seen: "Offer it something else: begin by picking up the bread, in the Kitchen."

### For the owner to decide

These are gaps that README.md names:
- **One unreadable word in a save costs every day, though the page promises otherwise.** Save the usual fortnight as far as the second Sunday, and drop the text's last character, or change "teapot" to "kettle", which leaves eleven days intact. The page says "Everything before the first spoiled page will be kept", and "Go on from there" starts at the first Monday. The old text is kept under `week.unread`, where a player won't find it. Play alone doesn't make such a save.
- **What's eaten can still be sent on an errand.** On the second Wednesday of the usual fortnight, poke holes in the cheese, send it to the Kitchen and wait. The mice devour it, but it has no wreath, and can be sent to the Hall, since it could still be an onlooker.
- **Nanny gives up on a day that can be won** (already accepted). Wait four times on the first Saturday of the usual fortnight, and she says to begin again. This wins: send Edmund to the Garden, name the pudding Master, send Edmund to the Garden, send the pudding to the Dining Room, backdate its label, and wait three times.
- **A killed browser loses recent play without a word** (already accepted). An errand that was run 20 seconds before the kill was gone.

These two could be wanted as they are:
- **On a large phone held sideways, the controls are at the very foot of the page.** At 915 by 412 the house stays put while the scrolls go by, and the tray is cut off below it. On the second Sunday, "Wait a step" comes into view after 960 of the page's 997 pixels of scrolling, and by then most of the house has gone.
- **A forecast that you didn't ask for can hide fate's answer.** At 1,280 by 800 on the first Thursday, pick up Edmund and click "Hall". A button for ceding a room appears under the mouse, so the line below the house says "That would make it grim in 3", and not "Fate draws Lady Thrupp to the Garden", until the mouse moves away.
