@import "stet/look";

/* The yellow of the two dots on a squash ball. */
@palette { color: #ffd23f; gray: cool }

:root {
  --night: #12141b;
  --raised: #1d212c;
  --edge: #313746;
  --yellow: #ffd23f;
  --rival-purple: #c58bf5;
  --panel-width: 21.5rem;
  --gutters: 2.5rem;
}

html, body { background: var(--night) }

.you { --side: #4db5f5 }
.rival { --side: var(--rival-purple) }

/* The court is as large as the window allows, with the panel beside it. */
.game {
  display: grid;
  grid-template-columns: min(100vw - var(--panel-width) - var(--gutters), 125dvh) var(--panel-width);
  justify-content: center;
  align-items: center;
  gap: 0.75rem;
  min-height: 100dvh;
  background: var(--night);
}

button.primary { background: var(--yellow); color: var(--night); font-weight: 700 }
button.primary:disabled { background: var(--edge); color: var(--muted-foreground) }

.eyebrow {
  color: var(--side, var(--yellow));
  font-size: 0.75rem;
  font-weight: 700;
  letter-spacing: 0.12em;
  text-transform: uppercase;
}

/* The court, and what's laid over it. */
.stage { position: relative; container-type: inline-size }
#court { display: block; width: 100%; aspect-ratio: 5 / 4 }
canvas.aiming { cursor: crosshair; touch-action: none }

.scoreboard {
  position: absolute;
  inset: 3.4cqw 0 auto;
  display: grid;
  grid-template-columns: 1fr 8.5em 1fr;
  align-items: center;
  font-size: clamp(min(0.7rem, 3.2cqw), 1.7cqw, 1.2rem);
  pointer-events: none;
}
.stakes { margin: 0; color: var(--muted-foreground); text-align: center }
.tally { display: flex; align-items: center; justify-content: end; gap: 1em; text-align: right }
.tally.rival { flex-direction: row-reverse; justify-content: start; text-align: left }
.tally .name { font-size: 1.1em; font-weight: 700 }
.tally strong { color: var(--side); font-size: 3.2em; line-height: 1; font-variant-numeric: tabular-nums }
.tally meter { display: block; width: 6em; height: 0.3em; margin-top: 0.3em; background: var(--edge) }
.tally meter::-webkit-meter-bar { height: 0.3em; border: 0; background: var(--edge) }
.tally meter::-webkit-meter-optimum-value { background: var(--side) }
.tally meter::-moz-meter-bar { background: var(--side) }

.caption { position: absolute; inset: 16.5cqw 0 auto; display: grid; justify-items: center; pointer-events: none }
.caption p {
  margin: 0;
  padding: 0.35em 1.1em;
  border-radius: 2em;
  background: #12141be0;
  color: var(--side, white);
  font-size: clamp(0.7rem, 1.9cqw, 1.3rem);
  font-weight: 700;
  animation: appear 300ms both;
}

@keyframes appear { from { opacity: 0; translate: 0 0.5rem } }

/* The panel. */
.panel {
  display: flex;
  flex-direction: column;
  gap: 0.5rem;
  height: min(100dvh, 54rem);
  padding: 0.9rem 0.5rem 1.1rem;
}
.panel > header { display: flex; align-items: center; gap: 0.1rem }
.panel h1 { margin: 0 auto 0 0; font-size: 1.15rem; letter-spacing: -0.01em }

.thermometer {
  display: grid;
  grid-template-columns: 5.2rem 1fr 4rem;
  align-items: center;
  gap: 0.6rem;
  font-weight: 600;
  line-height: 1.25;
}
.thermometer .degrees { text-align: right; font-variant-numeric: tabular-nums }
.thermometer .scale {
  position: relative;
  height: 0.5rem;
  border-radius: 1rem;
  background: linear-gradient(90deg, #3caaff, #ff7b6c 62%, #ff5f14);
}
.thermometer i {
  position: absolute;
  top: 50%;
  width: 1.1rem;
  aspect-ratio: 1;
  border: 2px solid white;
  border-radius: 50%;
  background: radial-gradient(circle at 38% 36%, var(--yellow) 14%, #1b1d24 20%);
  translate: -50% -50%;
  transition: left 400ms;
}

.plan { display: flex; flex: 1; flex-direction: column; gap: 0.3rem; min-height: 12rem; margin: 0 }
.plan > div { display: grid; flex: 1; place-items: center; container-type: size }
#plan { width: min(100cqw, 100cqh); aspect-ratio: 1 }
.plan figcaption { display: flex; justify-content: space-between; margin: 0; font-size: 0.78rem }
.plan figcaption span { display: flex; align-items: center; gap: 0.35rem }
.plan figcaption span::before { content: ""; width: 1rem; height: 3px; background: var(--tone) }
.plan figcaption .bounces::before {
  content: "2";
  height: 1rem;
  border: 1px solid white;
  border-radius: 50%;
  color: white;
  font: 700 0.65rem / 1.4 system-ui, sans-serif;
  text-align: center;
}

.controls { display: grid; gap: 0.4rem; min-width: 0; margin: 0; padding: 0; border: 0; line-height: 1.25 }
.controls h2 { margin: 0; font-size: 1.05rem }
.controls:disabled h2 { color: var(--muted-foreground) }
.kinds { display: flex; gap: 0.25rem }
.kinds button { flex: 1; padding-inline: 0 }
.kinds button[aria-pressed="true"] { border-color: var(--yellow); color: var(--yellow) }
.strength { display: flex; align-items: center; gap: 0.6rem }
.strength input { flex: 1; min-width: 0; accent-color: var(--yellow) }
.strength .number { width: 1.7rem; text-align: right }
.controls p { margin: 0 }
.aim, .liveliness { color: var(--muted-foreground); font-size: 0.82rem }
.controls .aim { margin-top: -0.25rem }

/* The forecast keeps its room while the ball is in play, so that Hit doesn't move. */
.forecast { display: grid; align-content: start; gap: 0.1rem; min-height: calc(6.25em + 1rem) }

.expectation, .threat { color: var(--rival-purple); font-size: 0.875rem }

/* Her best reply comes late, so its line is held open, or the plan would move during a drag. */
.threat::after { content: "\200b" }

.winner { --tone: #34d08c }
.returned { --tone: var(--rival-purple) }
.fault { --tone: #ff6f61 }
.odds-bar { display: flex; height: 0.6rem; overflow: hidden; border-radius: 1rem }
.odds-bar i { background: var(--tone); transition: width 120ms }
.odds { display: flex; justify-content: space-between; margin: 0.1rem 0; padding: 0; list-style: none }
.odds li { margin: 0; color: var(--tone); font-weight: 700; font-variant-numeric: tabular-nums }

.hit { min-height: 2.9rem; font-size: 1.1rem }

.verdict {
  display: grid;
  gap: 0.4rem;
  padding: 1.1rem 1.2rem 1.2rem;
  border-radius: 0.75rem;
  background: color-mix(in srgb, var(--side) 14%, var(--night));
  animation: appear 300ms both;
}
.verdict :is(h2, p) { margin: 0 }
.verdict h2 { font-size: 1.75rem; line-height: 1.15 }
.verdict p.final {
  margin-top: 0.5rem;
  padding-top: 0.8rem;
  border-top: 1px solid #ffffff22;
  color: var(--side);
  font-size: 1.4rem;
  font-weight: 700;
}
.next { display: flex; gap: 0.4rem }
.next button { min-height: 2.9rem }
.next .primary { flex: 1; padding-inline: 0.25rem }

/* The line about a new ball takes its room from the list of points, so that no button moves. */
.interval { display: flex; flex-direction: column }
.interval p { margin: 0; color: var(--yellow); font-size: 0.875rem; line-height: 2; text-align: center }

.points { flex: 1 1 0; min-height: 8rem; margin: 0; padding: 0; overflow-y: auto; list-style: none }
.points li {
  display: grid;
  grid-template-columns: 2.7rem 1fr auto;
  align-items: baseline;
  gap: 0.5rem;
  padding: 0.5rem 0;
  border-top: 1px solid var(--edge);
  font-size: 0.85rem;
}
.points strong { color: var(--side); font-variant-numeric: tabular-nums }
.points small { color: var(--muted-foreground) }

.moved { display: grid; gap: 0.7rem; margin-block: auto }
.moved h1 { font-size: 1.5rem }
.moved p { margin: 0 }

.lobby { display: grid; gap: 0.7rem; margin-block: auto }
.lobby :is(h1, p) { margin: 0 }
.lobby h1 { font-size: 2.4rem; line-height: 1; letter-spacing: -0.035em }
.lobby .eyebrow { letter-spacing: 0.06em }
.rivals { display: grid; gap: 0.4rem; margin: 0.4rem 0 0; padding: 0; border: 0 }
.rivals legend { margin-bottom: 0.4rem }
.choice {
  display: grid;
  grid-template-columns: auto 1fr;
  gap: 0.1rem 0.7rem;
  width: 100%;
  padding: 0.6rem 0.8rem;
  border: 1px solid var(--edge);
  border-radius: 0.6rem;
  background: var(--raised);
  cursor: pointer;
}
.choice:has(:checked) { border-color: var(--yellow) }
.choice input { accent-color: var(--yellow) }
.choice small { grid-column: 2 }
.choice .results { color: var(--yellow) }

dialog { background: var(--raised) }
.help { width: min(38rem, 100vw - 1.5rem); max-width: none }
.help h2 { outline: none }
.help ul { display: grid; gap: 0.55rem; padding: 0; list-style: none }
.help strong { color: var(--yellow) }
.help dl { display: grid; grid-template-columns: auto 1fr; align-items: center; gap: 0.3rem 1rem }
.help dt { display: flex; align-items: center; gap: 0.25rem }
.help :is(li, dt, dd) { margin: 0 }

/*
  Smaller screens. Everything above is for a laptop, or a tablet on its side. What follows keeps the
  court and the main button in sight on the rest, in three stages: where the panel goes, what goes
  below the main button, and what closes up. Sizes in comments are in pixels, at 16 to the rem, and
  src/views/stage.tests measures the result.
*/

/* 1. Where the panel goes. */

/* On any upright screen, the panel goes under the court, which stays in sight. */
@media (max-aspect-ratio: 1) {
  .game { display: block; max-width: 65dvh; margin-inline: auto }
  .stage { position: sticky; top: 0; z-index: 1 }
  .panel { height: auto; padding: 0.3rem 0.9rem 1rem }
  .panel, .controls { gap: 0.3rem }
  .plan { height: 22rem }

  /* On a short phone, such as 375 by 553 or 320 by 568, the court gives up a little room, and still
     covers what scrolls under it. */
  @media (max-height: 38rem) {
    .stage { padding-inline: max(0px, 50% - 28.5dvh); background: var(--night) }
  }
}

@media (orientation: landscape) {
  /* On any phone on its side, such as 844 by 390, the panel stays beside the court and scrolls. */
  @media (max-height: 37rem), (max-width: 44rem) {
    .panel { overflow-y: auto; padding-block: 0.4rem }
    .plan { height: 18rem }
  }

  /* On a narrow one, from 480 by 320 to 667 by 375, the panel leaves the court half of the width,
     and its own words shrink or wrap to fit. */
  @media (max-width: 44rem) {
    .game { --panel-width: 48vw; --gutters: 0.25rem; gap: 0 }
    .panel > header h1 { font-size: 1rem }
    .kinds button, .odds, .expectation, .threat, .controls .next button:not(.hit) { font-size: 0.8rem }
    .plan figcaption { flex-wrap: wrap; column-gap: 0.5rem }
    .interval .next { flex-wrap: wrap }
  }
}

/* 2. What goes below the main button. */

/* The tools go there on any upright screen, and on a phone on its side that's up to 432 tall. */
@media (max-aspect-ratio: 1), (max-height: 27rem) {
  .panel > header { order: 1 }
}

/* The plan, the list of points and the line about a new ball go there on every screen of stage 1.
   The page or the panel scrolls on those, so the plan lets a finger scroll it. */
@media (max-aspect-ratio: 1), (max-height: 37rem), (max-width: 44rem) {
  .plan, .points { flex: none; order: 2 }
  .interval { flex-direction: column-reverse }
  #plan { touch-action: pan-y }
}

/* 3. What closes up. */

/* The controls close up on a short phone either way up, such as 568 by 320 or 375 by 553. */
@media (max-height: 27rem), (max-aspect-ratio: 1) and (max-height: 38rem) {
  .panel, .controls { gap: 0.25rem }
  .thermometer, .controls { line-height: 1.15 }
  .aim, .forecast, .forecast p { font-size: 0.78rem }
  .forecast { gap: 0; min-height: 5.5rem }
  .odds-bar { height: 0.4rem }
  .controls .next button { min-height: 2.75rem }
}

/* The aim and the forecast shrink again in a window that's smaller than any phone on its side, such
   as 440 by 320, where most of their lines wrap. */
@media (orientation: landscape) and (max-width: 29rem) {
  .aim, .forecast p { font-size: 0.7rem }
}

/* A finished game's call closes up on most phones, such as 844 by 390 or 414 by 700, to make room
   for the final score above the buttons. */
@media (max-height: 30rem), (max-aspect-ratio: 1) and (max-height: 44rem) {
  .verdict:has(.final) { gap: 0.2rem; padding: 0.6rem 0.8rem; line-height: 1.25 }
  .verdict:has(.final) h2 { font-size: 1.3rem }
  .verdict p.final { margin-top: 0.2rem; padding-top: 0.4rem; font-size: 1.1rem }
}

/* The three buttons after a rally close up wherever the panel is narrow, to stay in one row. That's
   on a narrow phone on its side, on an upright one up to 352 wide, such as 320 by 568, and on one so
   short that its page, at 65% of its height, is as narrow. */
@media (orientation: landscape) and (max-width: 44rem), (max-width: 22rem), (max-aspect-ratio: 1) and (max-height: 34rem) {
  .interval .next { gap: 0.25rem }
  .interval .next button {
    flex: 1 1 0;
    min-width: min-content;
    padding: 0 0.25rem;
    font-size: 0.85rem;
    line-height: 1.1;
    white-space: normal;
  }
  .interval .next button.primary { flex-grow: 1.5; font-size: 1rem }
}
