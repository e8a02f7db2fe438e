# Reviews

## 2027-01-09, after the new ball

### What I tried

- The built page in Chromium, by mouse, touch and keys: 25 random games with 139 reloads, against a plain model of the score, heat, new ball and record. They agreed, and no outcome came that was forecast at 0%.
- 60 games through the rules alone, with wild shots and marks. Nothing panicked, and the game came back from its bookmark after each of 2,254 strokes.
- Double clicks and taps, held Enter, N behind both dialogs, a drag that ends off the court, and 20 screen sizes.
- Two tabs that open at once, Back to a game that has been taken over, a record that's cut short, and storage that's really full, with one tab and with two.

### Bugs, worst first

**1. After one failed save and a second tab, a tab stops saving results, even when there's room.**

- Input: in tab A, with no record yet, fill the site's local storage with another key. Play Mabel, press Hit, and leave the game. Remove that key. In tab B, play Noor, press Hit, leave the game, and close the tab. Back in A, play Ines, press Hit and leave, three times. Reload A, and leave the game if one comes back.
- Right answer: three losses to Ines, and one each to Noor and Mabel. README.md says that every served game goes on the record exactly once, "whatever is reloaded and however many tabs are open", and there was room throughout the games against Ines. Without tab B, all of A's four results are saved.
- What it did: A showed three losses to Ines and one to Mabel, but none to Noor, and went on saying "Your changes couldn't be saved on this device." After the reload, the last game against Ines was under way again. Once that was left, the record had one loss to Ines, one to Noor and none to Mabel. Three results were lost for good.
- It also happens if the result that couldn't be saved is a win, and B opens on that game, finishes it, and plays another.

**2. Space does nothing on the buttons of a finished game.**

- Input: finish a game, tab to Play again, and press Space. Do the same on Choose a rival, and on Replay.
- Right answer: the button is pressed, as New ball is by Space. The game is over, so there's no ball to hit and no rally to start.
- What it did: nothing, on all three. Enter on Play again works.

**3. Play again runs off the side of a narrow phone.**

- Input: finish a game at 320 by 568, one of the screens that README.md names.
- Right answer: all three buttons fit the width, as they do between rallies.
- What it did: the button ends 32 pixels past the right edge and reads "Play aga", and the page scrolls sideways. It's cut off at 340 pixels wide too, and fits at 360.

### For the owner to decide

- **Should Space on a focused Replay play the replay?** Between rallies it starts the next rally, so that replay is gone, and so is the chance of a new ball before that serve. Likewise, Space on a focused Clear mark hits the shot, with the mark. Both follow the help's "Hit, or start the next rally", but New ball is an exception.
- **May a game go uncounted when storage is full?** Serve and leave while it's full, make room, and reload. The loss had been shown, with the notice that it wasn't saved, but the browser doesn't ask, and the loss is gone. If the game had been kept before storage filled, a reload brings it back as if it had never been left.
- **May a kept game be dropped without a word?** If its latest rally ends sooner when it's worked out again, the game is erased, the first screen opens, and nothing is counted. I saw that with an edited game. A release that changes the physics could do the same to a real one.

## 2027-01-09, a second look

The code is the same as in the review above, so its three bugs and its questions are still open.

### What I tried

- The named shots and the rivals' choices, at 4,570 turns in 63 games through the rules alone. No rival chose a shot with fault odds of 60% or more. A search of the serves from the right box, at four heats, found none whose true hit beats any rival.
- The built page in Chromium by touch: scrolls that begin on the slider, a second finger on the plan, turning the phone during a drag, and a rally that ends while the page is scrolled.
- Keys after the slider and both dialogs have had the focus, with Caps Lock, the number pad and other layouts, and Space held through the end of a rally.
- Storage that's blocked altogether, forced colors, reduced motion, and a processor that's six times slower. Play went on in each. Hit and Next rally stayed on the screen at over 300 sizes.
- The first draw after each of 100 fresh loads. All 20 ways came up, and about evenly.

### Bugs

**1. On a phone, a scroll that begins on the Strength slider spoils the shot.**

- Input: at 375 by 553, by touch, play Mabel and leave Hard serve chosen. Put a finger near the left end of the slider, and swipe straight up 100 pixels, as you would to reach the plan or the help.
- Right answer: the page scrolls, and the shot is still Hard serve, at strength 55 with "Fault 0%". README.md says that a touch that turns out to be a scroll leaves "the named shot still lit". That line is about the aim and the mark, but this loses the shot in the same way.
- What it did: the page scrolled, the strength went to 8, Hard serve went unlit, and the odds became "Fault 100%". From near the right end, it went to 93, with "Fault 65%". A strength that was set by hand has to be found again.
- It also happens at 320 by 568, 390 by 664 and 568 by 320. A bare slider in Chromium does the same, and I tried it only with emulated touch.

### For the owner to decide

- **Should Kill always be hard?** Its tip says "Hard, and just above the tin", but pressing it set the strength to 25 on 14 of 30 turns against Mabel. Three of those were easy balls, and on four it was softer than Lob. Through the rules, it was 25 at 62% of 4,156 turns, and was aimed a meter or more up at 32%. Such a Kill warms the ball by 0.4 °C, where one at 95 gives 2.5 °C. Neither README.md nor the help says that it may be soft.
- **Should the call come back into sight when a rally ends?** At 320 by 568, aim at the back wall on the plan, scroll back just far enough to see Hit, and press it. The rally ends with the thermometer and the panel's call hidden under the court, and at 568 by 320 they're off the top. The reason, the buttons and the court's own caption are in sight. The ticket's case 7 wants them all on the screen, but doesn't speak of scrolling.
- **May a ball be a winner if it could be reached between two points of its flight?** README.md says that reach is judged every 10 ms. Judged every 1 ms, 18 of 1,554 winning strokes in 12 games' forecasts could have been reached before the second bounce. The rule is the same for both players, and the odds agree with it.

## 2027-01-09, what came of those

The four bugs above are fixed. The owner decided that Space presses a button that's been tabbed to, that a result is saved if there's room by the time its tab closes, and that Kill is always hard. The other three questions need no change.
