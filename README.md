# Die in the Corner

Squash, one frozen moment at a time. Time stops whenever you reach the ball. Choose a spot on any of the four walls and a strength, and try to make the ball bounce twice before your rival gets there. Hard shots warm the rubber, so the drop that dies early in a rally may sit up later.

    stet run --watch    # serves it at http://127.0.0.1:8080
    stet test           # needs Node 22.15 or later, and Chromium
    stet prove

It's written in Stet, whose pages are experimental. It has only been tried in Chromium.

## How to play

Pick one of three rivals. Click or drag on a wall to aim, or start from a named shot, then set the strength and press Hit. The small plan has the walls folded out, and is where you point at the back wall. The arrow keys aim, W and S or the wheel set the strength, 1 to 6 pick a shot, and Space hits. If you've reached a button by Tab, Space presses that instead.

Click or drag on either picture's floor to mark where you'll wait for her reply. The blue cross is the mark, and the blue ring is how far you'd get. I, J, K and L place and move it, starting from the T, and C or Clear mark clears it. Vary your shots, since she waits for any that you make a habit of.

The path is green where she can't reach the ball, and purple where she can. The ball strays to one of the 20 dots in the yellow ring, and the odds are counted from those. After a rally, Replay shows it at full speed with no pauses. Once in a game, New ball or N gives you a cold ball for the next.

## Waiting, and being read

Three rules must always hold:

- **She reads only shots that you've already struck,** and never what you're lining up or a draw that's still to come.
- **Her best reply is honest.** After a true hit, you both stand where it was shown, and that reply has just those odds.
- **Nobody outruns her legs, wherever she waits.**

And in detail:

- With each shot, the serve too, you may mark a place to wait, at least 0.5 m from every wall. Each turn begins with no mark, which means your usual place, and changing the shot leaves the mark alone.
- After Hit, you head straight for the mark until she strikes, at your usual pace and cost in breath. You stop short if you'd end up within 0.8 m of her.
- When a true hit would be returned, both pictures show how far you'd get, and the forecast names her best reply. That's whichever of her six named shots would have the highest odds of a winner, and the earlier button wins a tie. It may come a moment late, but is never shown for an earlier choice. She may play another.
- Each good shot of yours, except a serve, has a pattern, from where its second bounce is or would have been. It's straight if that's in the half from which the ball was struck, and otherwise across. The half-court line counts as the right half. It's long if that's behind the short line, and otherwise short.
- She remembers your last four patterns in this game, across rallies, and expects one while three or more are the same.
- After each of her shots, her serve too, she then heads for a place off her usual one, toward the corner where that pattern would end, given the half in which you'll meet the ball. It's 0.8 m off for Mabel, and 1.4 m for Noor and Ines. The page says so on each turn that she has prepared for, which your serve never is.
- Nobody is read in the play on the first screen.

## A new ball

Two rules must always hold:

- **No game has more than one new ball.**
- **The ball is never changed during a rally.**

And in detail:

- Once in each game, between rallies, you may press New ball or N, whoever won the rally. After that the button is disabled. An unused one isn't carried over, and a rival never calls for one.
- The thermometer goes to 20.0 °C at once, and the panel says "The ball has been changed." until the next rally begins. That rally is served at 20.0 °C, and then the ball warms and cools like any other. Space still presses Next rally.
- There's no button, and N does nothing, on the first screen, from the moment that the server steps up until the point is called, or once the game is over. Nor does N work behind a dialog.
- The score, the server and her box, her memory and the smudges are unchanged. Replay shows the last rally as it was played, and one that's running goes on. The pictures show the old ball, with its glow, until the next rally begins.
- N that's held down as a rally ends does nothing. Space calls for the ball if you've moved the focus to New ball, and after any call the focus is on Next rally.

## The rules that it keeps

These are **proved**, for any flight of the ball. A flight is a list of where the ball is every 10 ms and at each touch, in whole millimeters.

- **A return is good only if it reaches the front wall, between the tin and the out line, before it touches the floor.** It also has to keep under the out line and off the ceiling until its second bounce. Every return that does all that is good.
- **A serve is good just when it's a good return that goes straight to the front wall, above the service line, and first bounces inside the far back quarter.** You serve first, and then whoever won the last rally, from her box and with both players fresh.
- **A ball is returned only if it can be reached after the front wall and before its second bounce,** and it's a winner only if no point of its flight could be. Reach is 1.3 m, and as far as the player can run after reacting, up to a height of 2.5 m. The same rule holds for you and for her.
- **Nobody outruns her legs, wherever she waits.** From one shot to the next, each player moves no further than her own speed allows while the ball is in the air, and the receiver only once she has reacted. She plays the ball from within 1.3 m of it, give or take 2 mm of rounding. A fresh player has all of her speed, and a tired one at least three fifths.
- **The rival whom a game is started against is the one who runs, hits and chooses her shots.** From the serve on she has her own legs and aim, and you have yours.
- **Time stops whenever you reach the ball.** The game's clock never plays a shot for you. Hit plays every ball that you've reached, and none of hers, and nothing in a tab that has stopped.
- **Every rally awards exactly one point, with its reason.** It goes to the striker for a winner and against the striker for a fault, and earlier points never change. A game is won at 5 or 11, whichever it was started with, by two clear points, and nobody plays on after that.
- **A point's reason is true.** The fault that's called is true of the ball at the point's spot. A winner's spot is its second bounce, and its reason names a corner just when that spot is in one, and names the right one.
- **Every shot in a rally warms the ball,** up to 45 °C, and a harder shot never warms it less. It starts a game cold, and partly cools between rallies. That a warm ball then bounces higher is only tested.
- **No game has more than one new ball, and the ball is never changed during a rally.** Each game begins with one, which the rules allow just between rallies, while the game isn't over. It's at 20 °C at once and for the next serve, and the score, the server and her memory stay as they were. No rival calls for it, and it can't be used on the first screen or in a tab that has stopped.
- **The odds are honest.** Each is its outcome's share of the shot's 20 strokes, and they add up to 100%. Hit plays the shot that was forecast, and picks its stroke by one draw among all 20. The rival's shots get the same draw, and no other code hits the ball, except to play a kept rally again.
- **A mark is at least 0.5 m from every wall, and Hit plays the one that was forecast.** Picking a named shot leaves it alone.
- **She reads only shots that you've already struck.** A game begins with nothing in her memory. Each good shot of yours but a serve adds its pattern, nothing else does, and she keeps the last four across rallies. She expects a pattern just when three or more are the same. She sets off for your shot from where she already stood, once she has reacted, and your mark makes no difference to that run.
- **Kill always has a strength of 60 or more,** from anywhere, so it warms the ball by at least 1.2 °C, up to 45 °C. A rival chooses among the same named shots as you, and so does her best reply. That the button sets that strength is only tested.
- **Her best reply is the best of her six named shots, with just those odds,** and the earlier button wins a tie. Odds that were worked out for one position are never given for another. That the page asks about the position after a true hit, and draws you both there, is only tested.
- **A game that's made again from its bookmark is the very same game,** at any moment of it: the same points, heat, places, breath, marks, memory, new ball and rally, with the same luck for a shot that's in the air. The bookmark is what the browser keeps. Storing it and reading it back are only tested.
- **A result adds one win or one loss against its own rival,** unless that count is at its largest, and adds nothing if it's for the game that was counted last, or for one that was ever counted as shared between tabs. That each game's result gets there, with the right winner, is marked as shared if it had to wait or its game was taken over, and is saved, is only tested.
- **No tone is played while the sound is off.** One that was played just before may still die away.

### Where the proofs stop

- They take a flight as it comes. That it lasts until its second bounce is proved, but that it's how a ball would move is only tested.
- They take a kept game's earlier points, heat, memory and new ball as they come, so one that's edited by hand may have any score, or its new ball back. Its latest rally is worked out again, which takes the physics to be the same as when it was played.
- They say how fast a player may run, but not where she goes to wait. That you head for your mark, and she for her usual place or the shot that she expects, is only tested.
- They take Stet's random numbers to be even.
- They cover the rules, and little of the page that uses them. It's only tested that each button, key and drag does its job and no more. That includes New ball and N, and that aiming or moving a mark changes nothing else. It's also only tested that a game is started with her reading you.
- What they do say of the page rests on Stet's experimental model of one. That's Hit, picking a named shot, the pause, starting a game, who may call for a new ball, and the sound.
- They say nothing of a call that panics. Each stroke checks as it's played that its outcome is at a point of its flight, and reach would overflow in a flight of 35 days. That none lasts ten seconds is tested.

### What's only tested

- The physics that makes a flight: a true hit strikes its spot from anywhere, the other ways spread round it by the striker's aim and strain, the ball stays in the court and gains no speed, and a warm one bounces higher.
- Where the players choose to run, what that costs in breath, where the named shots go, and which one a rival chooses. Noor wins at least 20 of 40 games in which you only press Hit.
- All that the page shows and saves, including which odds it prints, the words for each fault, and that the painted lines and the players' runs agree with the rules. The tests play whole games in Chromium, and read back the scores, the forecast and some of the pictures' pixels, including the smudges. They measure the layout, during a game and after it, on screens from 480 by 320 up, and on upright phones from 375 by 553 and 320 by 568. Their touch is Chromium's emulated one.
- That each game counts exactly once and gets no second new ball, through reloads, several tabs and full storage. Two tests open a game that was kept before rivals could read you or the ball could be changed.
- Which tones are played, and when. The tests listen through a fake speaker, so none hears what Web Audio makes of them.

## What the brief left open

- The court has its real size, with a 7 m ceiling. A ball that touches a line is out, and so is a serve that bounces on the short line or the half-court line.
- A serve goes straight to the front wall, above the service line, and first bounces in the far back quarter. The winner of a rally serves the next. Games go to 5 or to 11.
- A corner is anywhere within 2 m of a side wall and 2.5 m of the front or back wall.
- The tin only counts the first time that a shot meets the front wall.
- A shot is judged by its whole flight, so one that's going out can't be played.
- There are no lets or strokes. The ball and the players pass through each other.
- Kill stays hard where that's risky, and the odds show the risk. It may be aimed well above the tin, and a Boast from close to a side wall may stay on that side.
- A ball within 1.3 m of a player comes back, however soon it arrives.
- Players run to the ball by themselves. Running costs breath, which slows them until the rally ends.
- The ball starts a game at 20 °C, and loses two thirds of its extra warmth between rallies. One that comes down in the nick, where a wall meets the floor, hardly bounces.
- One press of Space does one thing at most. After a click or a tap on a button, it still hits or starts the next rally, and one that's held or pressed as a game ends doesn't begin another.
- Play waits while the help or the question about leaving is open.
- A drag moves only what it began with, the aim or the mark, and ends with the turn. A touch that turns out to be a scroll leaves both as they were, and the strength too if it began on the slider, with the named shot still lit. A tap or a sideways drag there sets the strength.
- Whenever the screen is wider than it's tall, the court stands beside the controls.
- A drag follows one finger, and a second one on the same picture is ignored.
- If her shot is a winner or a fault, so that you never meet it, she moves as if you'd meet it where it ends.
- A finished game's three buttons are on the screen without scrolling, and on a small one the call closes up to make room. A page that you've scrolled stays where it is when a rally ends.
- On a short upright screen, the court is a little narrower than the panel, to keep Hit in sight.
- Where the list of points is below the buttons, "The ball has been changed." is under them too, so that it moves none of them.
- The ball leaves a smudge where it touches the front or a side wall, until the next game.
- Nothing sounds while the sound is off. After a reload, sound waits for the first click or game key, as browsers require.

## What the browser keeps

It keeps your wins and losses, the sound setting and one game. Two rules must always hold:

- **A reload never changes the score or the ball's heat, and never gives a struck shot a second draw.**
- **Every game in which a serve was struck goes on the record exactly once,** when it's won, lost or left, whatever is reloaded and however many tabs are open, provided that there's room by the time its tab closes.

And in detail:

- A game is kept from its first serve until it's over, and opening the page goes straight back to it. A shot that was in the air is shown again from the racket. A struck shot's mark, her memory and a call for a new ball are kept. The shot that you were lining up, its mark and the smudges aren't.
- A game that was kept before rivals could read you opens just as it was left. She begins remembering once Next rally is pressed.
- A game that was kept before there were new balls still has its own to use.
- Once the first serve is struck, leaving a game that isn't over is a loss, and the question says so. Before that it costs nothing, and nothing is asked.
- A tab that opens, or in which Play is pressed, takes over a game that's under way. The other tab stops, and says so, and its Play here button takes the game back. A tab that's waiting to serve stops when another serves, and so does one whose kept game is erased or changed from outside.
- A browser has no lock on its storage. If two tabs write the game within a few milliseconds, the later one's stands, and the other tab stops.
- If the kept game can't be read, the page opens on the first screen, and the record stays as it was.
- If the game can't be kept, play goes on, and only then does the browser ask before a reload. Its older copy is erased, so that no shot can be taken back. Keeping it is tried again at each stroke and as the page closes. If that fails too, the game has been left, which is a loss.
- If a result can't be stored, it waits in its tab, which shows it on the record and says that it couldn't save. Once there's room, it's saved beside other tabs' results by the time that the tab next serves, reloads or closes, and the notice goes.
- **If there's still no room when its tab closes, a result that's waiting may be lost.** It outlasts a reload without room, unless the browser refuses the tab's session storage too.
- While a result waits, its game stays kept until the next is served, so that closing the tab doesn't lose them both. Another tab may then take that game over, and whichever result is saved first is the one that counts.
- A count of wins or losses stops at 72057594037927936.

## The code

It's all in site/src.

| | |
|-|-|
| rules/ | The physics, the referee, the chase, the score, and the rivals with their memory and replies, with most of the claims. Begin at stroke.stet and game.stet. |
| session.stet | The game that's being played, its clock, and the claims about Hit and the pause |
| kept.stet, saved.stet | The game that the browser keeps and which tab has it, and the record |
| sound.stet, speaker.stet | The tones, and the port that plays them |
| picture/ | The two canvases: the court in perspective, and the plan |
| views/, app.stet | The page around them |
| commentary.stet | Its words for shots and points, and the claims about corners |

The page uses Stet's look, icons, dialog, tooltips and shortcuts. The help lays out the shortcuts' `KeyCaps` itself, because their ready-made sheet would give a row to each of 27 keys.
