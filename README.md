# Die in the Corner

This is a game of squash that's played one frozen moment at a time, on a web page. Time stops whenever you reach the ball. You choose a spot on any of the four walls and a strength, and try to make the ball bounce twice before your rival gets there. Hard shots warm the rubber, so the drop that dies early in a rally may sit up later.

## Running it

You need Stet and Node 22.15 or later, and the tests also need Chromium. Stet's pages are experimental, and this one has only been tried in Chromium.

    stet run --watch    # serves the game at http://127.0.0.1:8080
    stet test           # runs the tests, which takes several minutes
    stet prove          # proves the claims

## Your first rally

1. Open the page, and press **Play Mabel**. It's your serve, with Hard serve lit at strength 55 and the ball at 20.0 °C. The odds are "Winner 0%", "Returned 100%" and "Fault 0%".
2. Hold Shift, and press the down arrow twice. The yellow ring now crosses the service line, and the odds say "Fault 35%".
3. Press 1 to get Hard serve back, and Space to hit it. The ball warms to 21.0 °C, and Mabel runs to return it.
4. Unless her shot ends the rally, time stops as you reach it, with Drive lit. Press 4 to try a Drop. Its path is green where she can't reach the ball, and purple where she can.
5. Press Space, and play on until the point is called. **Replay** shows the rally at full speed with no pauses, and **Next rally** goes on.

| To | Use the mouse or a finger | Or press |
|-|-|-|
| Aim | Click or drag on a wall. The back wall is on the small plan. | The arrow keys |
| Pick a named shot | Press its button. | 1 to 6 |
| Set the strength, from 1 to 100 | Use the slider or the wheel. | W and S |
| Mark where you'll wait | Click or drag on either picture's floor. | I, J, K and L, which start from the T |
| Clear the mark | Press Clear mark. | C |
| Call for a new ball | Press New ball. | N |
| Hit, or start the next rally | Press Hit or Next rally. | Space |

## The rules

A rule that's marked **Always** must hold whatever else is changed.

### Good shots and points

- **Always: a return is good only if it reaches the front wall, between the tin and the out line, before it touches the floor.** It also has to keep under the out line and off the ceiling until its second bounce. The tin only counts the first time that a shot meets the front wall.
- **Always: every rally awards exactly one point, with its reason.** It goes to the striker for a winner, and against her for a fault. A winner has died in the corner if its second bounce is within 2 m of a side wall and 2.5 m of the front or back wall.
- A serve is a good return that goes straight to the front wall, above the service line, and first bounces in the far back quarter.
- The court has its real size, with a 7 m ceiling. A ball that touches a line is out, and for a serve that includes the short line and the half-court line.
- A shot is judged by its whole flight, so one that's going out can't be played. There are no lets or strokes, and the ball and the players pass through each other.
- You serve first, and then the winner of a rally serves the next. A game is won at 5 or at 11, by two clear points.

### Reaching the ball

- **Always: a ball is returned only if it can be reached after the front wall and before its second bounce.** For you and her alike, reach is 1.3 m plus as far as the player can run after reacting, up to a height of 2.5 m. So a ball within 1.3 m comes back, however soon it arrives.
- Reach is judged at the points of a flight, which are every 10 ms and at each touch. A ball that could be reached only between two of those points is a winner.
- **Always: nobody outruns her legs, wherever she waits.** Players run to the ball by themselves. Running costs breath, which slows them to no less than three fifths of their speed, and both start each rally fresh.

### Your shot and its odds

- The ball strays to one of the 20 dots in the yellow ring, and the odds are counted from those. One even draw picks the dot, for her shots too. A *true hit* is the one that strikes the very spot.
- Your rival chooses among the same named shots as you. Kill has a strength of 60 or more even where that's risky, so it may be aimed well above the tin and often carries like a drive. A Boast from close to a side wall may stay on that side.
- With any shot, the serve too, you may mark a place to wait that's at least 0.5 m from every wall. Each turn begins with no mark, which means your usual place, and changing the shot leaves the mark alone.
- After Hit, you head straight for the mark until she strikes, at your usual pace and cost in breath. You stop short if you'd end up within 0.8 m of her. Both pictures show the mark as a blue cross and, if a true hit would be returned, how far you'd get as a blue ring.
- If a true hit would be returned, the forecast names her best reply. That's whichever of her six named shots has the highest odds of a winner, and the earlier button wins a tie. It may come a moment late, but is never shown for an earlier choice. She may play another.
- **Always: her best reply is honest.** After a true hit, you both stand where it was shown, and that reply has just those odds.

### Being read

- **Always: she reads only shots that you've already struck,** and never what you're lining up or a draw that's still to come. Nobody is read in the play on the first screen.
- Each good shot of yours but a serve has a pattern, from where its second bounce is or would have been. It's straight if that's in the half from which the ball was struck, and otherwise across. The half-court line counts as the right half. It's long if that's behind the short line, and otherwise short.
- She remembers your last four patterns in this game, across rallies, and expects one while three or more are the same. The page says so on each turn that she has prepared for, which your serve never is.
- After each of her shots, her serve too, she then waits off her usual place, by 0.8 m for Mabel and 1.4 m for Noor and Ines. She leans toward the corner where that pattern would end, from the half in which you'll meet the ball. If you'll never meet it, she goes by where it ends.

### The ball

- The ball starts a game at 20 °C. Every shot warms it, up to 45 °C, and a harder shot never warms it less. It loses two thirds of its extra warmth between rallies.
- A warm ball bounces higher. One that comes down in the nick, where a wall meets the floor, hardly bounces.
- The ball leaves a smudge where it touches the front or a side wall, until the next game.
- **Always: no game has more than one new ball.** You may call for it whoever won the rally, and then the button is disabled. An unused one isn't carried over, and a rival never calls for one.
- **Always: the ball is never changed during a rally.** The button shows, and N works, only from when a point is called until the server steps up, and never on the first screen or once the game is over. Nor does N work behind a dialog.
- A new ball takes the thermometer to 20.0 °C at once, is served at that heat, and changes nothing else in the game. Until the next rally begins, the panel says "The ball has been changed.", and the pictures and any replay show the old ball as it was played.

### Keys, touch and sound

- If you've reached a button by Tab, Space presses it. After a click or a tap on a button, Space still hits or starts the next rally. Calling for a new ball moves the focus to Next rally.
- One press of Space or N does one thing at most, however long it's held. Space that's held or pressed as a game ends doesn't begin another.
- A drag on a picture follows one finger and ignores a second. It moves only what it began with, the aim or the mark, and ends with the turn. A tap or a sideways drag on the slider sets the strength.
- A touch that turns out to be a scroll leaves the aim, the strength and the mark as they were, with the named shot still lit.
- Play waits while the help or the question about leaving is open. If you've asked for reduced motion, the first screen is still, but games play as usual.
- No tone is played while the sound is off, though one may still be dying away. After a reload, sound waits for the first click or game key, as browsers require.

### The screen

- The court stands beside the controls whenever the screen is wider than it's tall, and otherwise above them. On a short upright screen it's a little narrower than the panel, to keep Hit in sight.
- A finished game's three buttons are on the screen without scrolling, and on a small one the call closes up to make room. The line about a new ball moves no button. A page that you've scrolled stays where it is when a rally ends.

### The game that the browser keeps

The browser keeps one game, your record of wins and losses, and the sound setting.

- **Always: a reload never changes the score or the ball's heat, and never gives a struck shot a second draw.**
- A game is kept from its first serve until it's over, and opening the page goes straight back to it. A shot that was in the air is shown again from the racket. A struck shot's mark, her memory and a call for a new ball are kept, but the smudges and what you were lining up aren't.
- A kept game that can't be read, or can't be played again, is dropped uncounted, and the page opens on the first screen. A change to the physics could do that to a real game, since its latest rally is worked out afresh.
- A game that an older version kept still has its new ball. If it's from before rivals could read you, she begins remembering at the next rally.
- A tab that opens, or in which Play is pressed, takes over a game that's under way. The other tab stops and says so, and its Play here button takes the game back. A tab that's waiting to serve stops when another serves, and so does one whose kept game is erased or changed from outside.
- A browser has no lock on its storage. If two tabs write the game within a few milliseconds, the later one's stands, and the other tab stops.
- If there's no room for the game, play goes on, and only then does the browser ask before a reload. The older copy is erased, so that no shot can be taken back. Keeping it is tried again at each stroke and as the page closes, and if that last try fails, the game has been left.

### Your record

- **Always: every game in which a serve was struck goes on the record exactly once,** when it's won, lost or left, whatever is reloaded and however many tabs are open. The exceptions are a dropped game, above, and a result that still has no room when its tab closes, which may be lost.
- Leaving a game between its first serve and its end is a loss, and the question says so. Before that it costs nothing, and nothing is asked.
- A result that has no room waits in its tab, which shows it on the record and says that it couldn't save. It outlasts a reload, unless the browser refuses session storage too. Once there's room, it's saved beside other tabs' results by the time that the tab next serves, reloads or closes, and the notice goes.
- While a result waits, its game stays kept until the next is served, so that closing the tab doesn't lose them both. Another tab may take that game over, and of two results for one game, the one that's saved first counts.
- A count of wins or losses stops at 72057594037927936.

## What's proved

`stet prove` proves these parts of the rules above, for any flight of the ball.

- A return or a serve is called good just when it is, and a point's reason is true of its spot.
- Each rally adds one point to the right side, and earlier points never change. The right player serves, with both fresh, and a game ends just when it's won.
- A returned ball could be reached, and no point of a winner's flight could. Nobody outruns her legs or her arm, give or take 2 mm. The rival whom you start against is the one who plays.
- The odds are counted truly. Hit plays the shot and the mark that were forecast, and every shot gets one draw among all 20 dots, unless a kept rally is being played again.
- The clock never plays your shot. Hit plays every ball that you've reached, none of hers, and nothing in a tab that has stopped.
- Lining up doesn't change the game, the shot and the mark don't change each other, and a mark keeps its distance from the walls.
- A rival plays only named shots, and Kill is hard from anywhere. Her best reply is the best of the six, has just those odds, and is never given for another position.
- Her memory starts empty, takes just your good shots' patterns, and expects one just when it should. She sets off from where she stood, once she has reacted, whatever your mark.
- The heat starts, rises and cools as described. A game has one new ball, between rallies, which changes only the heat. No rival, first screen or stopped tab can call for it.
- At any moment, a game comes back whole from its *bookmark*, which is what the browser keeps. A shot that's in the air has the same luck.
- A result adds one win or loss against its own rival, up to the largest count. It adds nothing if its game was the last one counted, or was ever counted as shared between tabs.
- No tone is played while the sound is off.

The proofs have three limits.

- They take a flight as it comes, apart from proving that it lasts until its second bounce. They also trust a kept game's earlier points, heat, memory and new ball, so one that's edited by hand may have any score.
- They take Stet's random numbers to be even. What they say of Hit, lining up, the clock, starting a game, calling for a new ball and the sound rests on Stet's experimental model of a page.
- They say nothing of a call that panics. Each stroke checks as it's played that its outcome is at a point of its flight, and reach would overflow in a flight of 35 days.

## What's only tested

- The physics is only tested: a true hit strikes its spot, the other dots spread by the striker's aim and strain, and the ball stays in the court, gains no speed and bounces higher when it's warm. No flight lasts ten seconds.
- The players' choices are only tested: where they wait, what running costs in breath, where the named shots go, and which one a rival picks. Noor wins at least 20 of 40 games in which you only press Hit.
- The page's use of the rules is only tested: each button, key and drag does its job and no more, a game starts with her reading you, and her best reply is asked for and drawn from the position after a true hit.
- All that the page shows is only tested, by playing whole games in Chromium with its emulated touch, and reading back words and pixels. The layout is measured on screens from 480 by 320 up, and on upright phones from 375 by 553 and 320 by 568.
- Storage is only tested, through reloads, several tabs and full storage: a bookmark is read back, even an older version's, no game gets a second new ball, and each result is saved once, with the right winner and marked as shared if it should be.
- Which tones are played is only tested, through a fake speaker, so no test hears what Web Audio makes of them.

## The code

The styles are in site/style.css, and the rest is in site/src. A file's tests are beside it, in a .tests file of the same name.

| Where | What it has |
|-|-|
| rules/ | The physics, the referee, the chase, the score and the rivals, with most of the claims. Begin at stroke.stet and game.stet. |
| session.stet | The game that's being played: its start, its end and each move, with the claims about Hit |
| lineup.stet, her_reply.stet | The shot that you're lining up, and her best reply to it |
| clock.stet, playhead.stet | The clock that plays the game out, and the moment that's on the screen, in play or in a replay |
| kept_game.stet | The game that the browser keeps, and which tab has it |
| record.stet | Your wins and losses, and the results that are waiting for room |
| retries.stet | When a result or a game that had no room is tried again |
| keys.stet, space.stet | What each key does, and whether Space goes to the game or to a button |
| sound.stet, speaker.stet | The tones, and the port that plays them |
| commentary.stet | The words for shots and points, with the claims about corners |
| picture/ | The drawing of the two canvases: the court in perspective, and the plan |
| app.stet, views/ | The page around them. Drags on the canvases and the slider share views/drag.stet. |
| playing.tests, rules/samples.tests | The steps and the positions that tests share |

The page uses Stet's look, icons, dialog, tooltips and shortcuts. The help lays out the shortcuts' `KeyCaps` itself, because their ready-made sheet would give a row to each of 27 keys.
