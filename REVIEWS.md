# Reviews

## 2027-01-09, of b1cfb4d

Two small bugs, both in how the page is shown or pressed. I found no wrong score, no lost best and no panic.

### What I tried

All of it was on the built page in Chromium. "Touch" means Chromium's emulation of a phone, since I had no real one.

- About 15,000 random actions and 320 finished plays, mostly by key and mouse and some by touch. They covered turning, pausing, the help, replays, takeovers and reloads. After each action I compared the box, dents, heat, stars, marks and saved data with a separate model of the rules, and those agreed. The two touch runs stopped early, where the page ignored the second tap of a double tap.
- Two tabs, damaged scores and presses, and storage that's full or blocked.
- Double clicks and double taps, and keys that are held through a pause or the help.
- Over 400 window sizes with a mouse, and 32 with touch.
- The longest order in real time, with the processor slowed four times, and with and without Mute. The belt kept its speed, and Mute stopped every tone.

### Bugs

**1. On a touch screen, the page doesn't fit sizes that it fits with a mouse.** README.md says that at its 26 sizes the review leaves the mattress in view, and the buttons are in view. All the sizes below but 360 by 720 are among them. SPEC.md has the player see how much of the mattress springs back.

| Size, with touch | Input | Right answer | What it did |
|-|-|-|-|
| 320 by 480 | Choose Princess Ember, turn it around and hold to the end. Choose Replay, then Take over, and hold to the end again. | The mattress is in view below the review, as it is with a mouse. | The review hides the whole mattress and the customer. It does the same when that play is a "New best". |
| 390 by 750, and 360 by 720 | With that best saved, choose Princess Ember. | A ticket that offers a replay leaves the roller in view, as the ticket for replays asked. | It covers the roller's top at 390 by 750, and all of it at 360 by 720. |
| 760 by 540 | Open the page. | The page fits the window. | It's 770 by 548, and the help's button runs 10 px off the right edge. At 768 by 1024 it's 2 px too wide, and at 568 by 320 it's 5 px too tall. |

**2. A double click or double tap on "Take over", "Try again", "Next" or "Back" starts the belt.** Seen at 1280 by 800 with a mouse, and at 390 by 660 with touch.

- **Input:** Hold Marmalade's order to the end, choose Replay and "Too wide at step 304", and double-click "Take over".
- **Right answer:** The factory is "paused, with the button up", as README.md says. A double click on "Replay" does count as one click.
- **What it did:** The practice was already running, with a press that the player never meant.
- "Try again", "Next: Monty", and "Back" from "Replay my best" likewise go past the ticket into a real play, so the chance to turn the mattress is gone. R recovers in each case.

### For the owner to decide

1. **"Will land clear" can be said of a lump that lands right on another.** Hold Frank's order for 170 steps, and let go. The tag is green, and says "pillow will land clear". The pillow lands on the first one, the box is 62 cm for a 56 cm order, and the replay names those two pillows as the highest side. Letting go at 90 steps gives the same tag and findings, and 66 cm. The warning is deliberately left out where that side of the roll is no higher than average, but the help doesn't say so. Should it warn here, or use other words?
2. **The bars don't follow a turn "at once",** as TICKET.md asks, because there are none until the belt starts.
3. **At 320 by 480, a first ticket covers the belt, the roller and the pin.** So only the overview and the mark show a turn.
4. **Space on "Turn it around" starts the belt,** even when that button has the focus. Enter and T turn it.
5. **A pause forgets a key that's still down.** Hold Space, and press P twice. The belt runs with the roller up until Space is pressed afresh.
6. **Saved text that's cut short costs every customer.** With the last "}" taken off "bests", no stars show and there's no warning, and the next play saves only its own score. The old text is kept under "bests.unread", but the page can't bring it back. "recordings" goes the same way.
7. **An impossible saved score is believed.** Five stars for a 200 cm box with 500 cm dented shows as Frank's best, and only a real five stars replaces it.
8. **A failed save is only reported once.** With storage blocked, the first play says "Your changes couldn't be saved on this device", in a notice that covers the review's buttons. Once that's dismissed, a better play says "New best" with no warning, though it isn't saved either.
