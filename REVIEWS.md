# Reviews

## 2027-01-09, of b1cfb4d

Two small bugs, both in how the page is shown or pressed. I found no wrong score, no lost best and no panic.

### What I tried

All of it was on the built page in Chromium. "Touch" means Chromium's emulation of a phone, since I had no real one.

- About 15,000 random actions and 320 finished plays, mostly by key and mouse and some by touch. They covered turning, pausing, the help, replays, takeovers and reloads. After each action I compared the box, dents, heat, stars, marks and saved data with a separate model of the rules, and those agreed. The two touch runs stopped early, where the page ignored the second tap of a double tap.
- Two tabs, damaged scores and presses, and storage that's full or blocked.
- Double clicks and double taps, and keys that are held through a pause or the help.
- Over 400 window sizes with a mouse, and 32 with touch.
- The longest order in real time, with the processor slowed four times, and with and without Mute. The belt kept its speed, and Mute stopped every tone.

### Bugs

**1. On a touch screen, the page doesn't fit sizes that it fits with a mouse.** README.md says that at its 26 sizes the review leaves the mattress in view, and the buttons are in view. All the sizes below but 360 by 720 are among them. SPEC.md has the player see how much of the mattress springs back.

| Size, with touch | Input | Right answer | What it did |
|-|-|-|-|
| 320 by 480 | Choose Princess Ember, turn it around and hold to the end. Choose Replay, then Take over, and hold to the end again. | The mattress is in view below the review, as it is with a mouse. | The review hides the whole mattress and the customer. It does the same when that play is a "New best". |
| 390 by 750, and 360 by 720 | With that best saved, choose Princess Ember. | A ticket that offers a replay leaves the roller in view, as the ticket for replays asked. | It covers the roller's top at 390 by 750, and all of it at 360 by 720. |
| 760 by 540 | Open the page. | The page fits the window. | It's 770 by 548, and the help's button runs 10 px off the right edge. At 768 by 1024 it's 2 px too wide, and at 568 by 320 it's 5 px too tall. |

**2. A double click or double tap on "Take over", "Try again", "Next" or "Back" starts the belt.** Seen at 1280 by 800 with a mouse, and at 390 by 660 with touch.

- **Input:** Hold Marmalade's order to the end, choose Replay and "Too wide at step 304", and double-click "Take over".
- **Right answer:** The factory is "paused, with the button up", as README.md says. A double click on "Replay" does count as one click.
- **What it did:** The practice was already running, with a press that the player never meant.
- "Try again", "Next: Monty", and "Back" from "Replay my best" likewise go past the ticket into a real play, so the chance to turn the mattress is gone. R recovers in each case.

### For the owner to decide

1. **"Will land clear" can be said of a lump that lands right on another.** Hold Frank's order for 170 steps, and let go. The tag is green, and says "pillow will land clear". The pillow lands on the first one, the box is 62 cm for a 56 cm order, and the replay names those two pillows as the highest side. Letting go at 90 steps gives the same tag and findings, and 66 cm. The warning is deliberately left out where that side of the roll is no higher than average, but the help doesn't say so. Should it warn here, or use other words?
2. **The bars don't follow a turn "at once",** as TICKET.md asks, because there are none until the belt starts.
3. **At 320 by 480, a first ticket covers the belt, the roller and the pin.** So only the overview and the mark show a turn.
4. **Space on "Turn it around" starts the belt,** even when that button has the focus. Enter and T turn it.
5. **A pause forgets a key that's still down.** Hold Space, and press P twice. The belt runs with the roller up until Space is pressed afresh.
6. **Saved text that's cut short costs every customer.** With the last "}" taken off "bests", no stars show and there's no warning, and the next play saves only its own score. The old text is kept under "bests.unread", but the page can't bring it back. "recordings" goes the same way.
7. **An impossible saved score is believed.** Five stars for a 200 cm box with 500 cm dented shows as Frank's best, and only a real five stars replaces it.
8. **A failed save is only reported once.** With storage blocked, the first play says "Your changes couldn't be saved on this device", in a notice that covers the review's buttons. Once that's dismissed, a better play says "New best" with no warning, though it isn't saved either.

## 2027-01-09, of c726d4e

A second look at the same code, where the review above didn't look. Three more bugs, all in how the page is shown. I found no wrong score and no panic. The two bugs above are still open.

### What I tried

All but the last was on the built page in Chromium. Touch, high contrast and the keyboard layout were emulated.

- The browser's settings: high contrast, dark mode, reduced motion, larger text, and windows as small as a zoom of 400% leaves.
- Real builds from before turning (9cd24d3) and before replays (e33e59c), playing and saving in another tab. Every score and replay survived. So did a replay whose best was beaten in another tab while it was open.
- Leaving in the middle of a play and coming back by the browser's Back, and closing or killing the browser just after a best.
- The game's keys while the help is open or the slider is being dragged, and taps that carry on past the end of a play.
- Where the canvas's words and the pin are drawn, ten times a second through four plays at each of ten sizes.
- Frame rates from 5 to 240 a second. The score was the same at each, and from 10 up so was the belt's speed. Sixty plays in one tab left the memory level, at about 5 MB.
- In the rules, one press of up to 39 steps from every moment of every order, either way. No dent ever came after letting go above the red line.

### Bugs

**1. In high contrast, a one-star review shows five stars.** This is the browser's forced colors, which Windows' contrast themes turn on. Light and dark themes both do it.

- **Input:** With nothing saved, emulate `forced-colors: active` at 1280 by 800, and hold Marmalade's order to the end.
- **Right answer:** One star of five, as README.md's rules give for 68 cm and 145 cm dented. The customers who haven't been played have none.
- **What it did:** The review shows five solid stars, all the same color. So does every customer in the row but the chosen one, though none of them has been played.
- The "Roller heat" bar also vanishes, a replay's legend loses the colors that match it to the track, and in a dark theme the chosen customer's name is black on slate.

**2. With the browser's text set to Large, buttons fall off a laptop's window.**

- **Input:** Set Chromium's default font size to 20 px, which is its "Large", and open the page at 1280 by 800.
- **Right answer:** The buttons are in view, as README.md says of that size, and as they are at 16 px.
- **What it did:** The page is 1396 px wide. Start over, Mute and the help's button are wholly past the right edge, and take scrolling sideways to find. At 1366 by 650 the help's button is. At 24 px, "Very large", Pause goes too at both sizes.

**3. At 320 by 480, the boxing scene's caption is cut off at both ends.** It's slight, and depends on the font, which here was DejaVu Sans.

- **Input:** Finish any order, and watch the boxes being tried.
- **Right answer:** All of "The spindle stands on a peg in the middle", since that size is supported.
- **What it did:** The words run 6 px past each edge, which cuts the first and last letters. They fit at 360 px.

### For the owner to decide

1. **On a phone, taps that carry on past the end of a play can skip its review for good.** "Skip" appears under the big button's right end, and then "Next" appears under "Skip". At 360 by 640, finish Clive's order and tap the middle of "Skip" twice, half a second apart. Princess Ember's ticket comes up. A best is saved by then, but any other play's review and replay are gone. A quick double tap counts as one.
2. **P and T do nothing on a keyboard layout that isn't Latin.** With a Russian one, those keys send "з" and "е", and the page ignores them. Space and the buttons still work.
3. **Zoomed far in, a replay has no picture.** At 455 by 217 and 320 by 256, about what 300% and 400% leave of a laptop's window, the canvas is 0 px high, so scrolling doesn't bring it back. Both are below the smallest supported sizes.
4. **A browser that's killed just after a best loses it.** Killed one second after the review, it had no score on restarting. After eight seconds, or closed properly at once, it had the score and the replay. `stet doc storage -v` gives this as a limit of a slot.
