# Reviews

## 2027-01-09, of e3d0d73

Two small bugs, both in the advice that the page gives. None was found in the rules, the wreaths or the saving.

### What was tried

- The built page was played in Chromium beside a new model of README.md's rules, for 7,834 moves and 28 won fortnights, with random errands, dooms, taking back and reloads. Rooms, counts, onlookers, wreaths, witnesses and the save always agreed.
- In 21,000 random days, no wreath moved or went away. Nanny's advice won from all 196 mornings of the first week, and from all of 1,145 random positions in which she saw a way. On the Sundays she answered within a second.
- Double clicks, a held Enter, two fingers, a verdict in the middle of a drag, clicks while fate considers, two tabs at once, the browser's Back, full storage, damaged saves, a killed browser, and windows from 320 to 1,280 pixels wide.

"The usual fortnight" below is `winning_days` in site/src/helpers.tests.

### Bugs

1. **Nanny says to undo a day that has been won in another tab.**
   - Input: on the first Monday, have the bread toasted, and send the toast and then Lord Thrupp to the Dining Room. Click "Ask Nanny" and "But what exactly?", and leave her open. In a second tab, click "Wait a step", which wins the day. Go back to the first tab.
   - Right: she's gone, or says that the day is won. Both tabs play the same game, and the scroll beside her says "Discharged".
   - Seen: she says "I can't see a way from here, dear. I should take something back." Her advice covers the "On to Tuesday" button, and her own button, "Take back an errand", undoes the win in both tabs without asking.

2. **The first Monday's guidance says that the bread is in the Kitchen when it isn't.**
   - Input: in a new game, pick up the bread and send it to the Dining Room, without toasting it.
   - Right: the guidance names the Dining Room, or no room. It's the first instruction that a new player gets, and the house shows the bread there.
   - Seen: "Offer it something else: begin by picking up the bread, in the Kitchen."

### For the owner to decide

These are gaps that README.md names:
- **One unreadable word in a save costs every day, though the page promises otherwise.** Save the usual fortnight as far as the second Sunday, and drop the text's last character, or change "teapot" to "kettle", which leaves eleven days intact. The page says "Everything before the first spoiled page will be kept", and "Go on from there" starts at the first Monday. The old text is kept under `week.unread`, where a player won't find it. Play alone doesn't make such a save.
- **What's eaten can still be sent on an errand.** On the second Wednesday of the usual fortnight, poke holes in the cheese, send it to the Kitchen and wait. The mice devour it, but it has no wreath, and can be sent to the Hall, since it could still be an onlooker.
- **Nanny gives up on a day that can be won** (already accepted). Wait four times on the first Saturday of the usual fortnight, and she says to begin again. This wins: send Edmund to the Garden, name the pudding Master, send Edmund to the Garden, send the pudding to the Dining Room, backdate its label, and wait three times.
- **A killed browser loses recent play without a word** (already accepted). An errand that was run 20 seconds before the kill was gone.

These two could be wanted as they are:
- **On a large phone held sideways, the controls are at the very foot of the page.** At 915 by 412 the house stays put while the scrolls go by, and the tray is cut off below it. On the second Sunday, "Wait a step" comes into view after 960 of the page's 997 pixels of scrolling, and by then most of the house has gone.
- **A forecast that you didn't ask for can hide fate's answer.** At 1,280 by 800 on the first Thursday, pick up Edmund and click "Hall". A button for ceding a room appears under the mouse, so the line below the house says "That would make it grim in 3", and not "Fate draws Lady Thrupp to the Garden", until the mouse moves away.

## 2027-01-09, a second look, of c11165f

Three bugs, none in the rules or the saving. The first can lose a day on a phone, and the other two are small. The code hasn't changed since the review above, so its two bugs still stand.

### What was tried

All of it was on the built page in Chromium, with a phone's touch emulated.

- In 5,334 positions from 1,170 random days, each scroll's sum came to its count, as did each thread's pins, eyes and spectacles. The middle of every figure, and of every wreath, took its own clicks. All 1,652 forecasts agreed with the threads that were then drawn.
- The sound, by listening to what reaches the browser's output, which no test does. Mute does silence notes that have yet to start.
- The whole chronicle of `other_days`, 48 of the mishaps' pictures, and the accessibility tree of a won Sunday.
- Pointing at a scroll by touch, a flicked drag, Tab out of Nanny's advice, and second taps that land on a button that has just appeared.
- Windows as small as 200% and 400% zoom leave, large type, forced colors, and a browser that blocks storage, where the page says that it can't save. With the processor slowed four times, Nanny answered on both Sunday mornings within a second and a half.

### Bugs

1. **On a phone, one tap on a scroll hides fate's thread through every drag that follows.**
   - Input: at 390 by 844 with touch, open the second Sunday of the usual fortnight. Swipe down to scroll II, tap it, and swipe back to the top. Drag the cards to the Dining Room, the cat to the Attic, and the toast to the Garden.
   - Right: once you've gone back to making moves, the house shows red 3, 2 and then 1, for prophecy I, as it does without the tap. SPEC.md says that "a drawn thread shows the grim reading that fate currently favors", and nothing is pointing at scroll II, which is off the screen.
   - Seen: after each move the house shows prophecy II's red 8 and gold 5, and neither is marked as favored. Below them it says "Fate follows the thread with fewer steps", so the gold seems to be ahead. The only warning is the omens in the line below the house. Drag the teapot to the Hall, along the gold thread, and the cornerstone splits and the day is lost. A tap on the briefing would have brought the true threads back, but nothing says so.

2. **A doom or a discharge sounds after it has been taken back.**
   - Input: in a new game, wait five times. Send the goose to the Kitchen, and click "Take back" while the page says "Fate considers…".
   - Right: nothing more is heard, since the errand is undone and nothing befalls Edmund.
   - Seen: the doom's four falling notes play after the click, with no verdict and the prophecy still pending. Do the same one step short of winning Monday, and the discharge's four rising notes play for a day that isn't won.

3. **Names run into each other in a full room.**
   - Input: play `other_days` in site/src/helpers.tests as far as the second Sunday's ninth move, which sends the toast to the Garden. That's a winning line, with seven figures in the Garden.
   - Right: each name can be read beneath its figure.
   - Seen: at 1,280 by 800, three of them read "Lord T.Edmundstone", with the E printed over the "T.".

### For the owner to decide

- **Two taps in one spot can tear out the whole fortnight, and nothing brings it back.** At 390 by 844 on the second Sunday, scroll the chronicle until "Return to last Monday morning" is about 470 pixels down, and tap it twice. "Tear out the pages" appears under the finger. A second tap 250 ms later is ignored, but one 350 ms later is taken as the answer, and thirteen won days are gone.
