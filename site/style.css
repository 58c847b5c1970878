@import "stet/look";

@palette { color: #e8ae55 }

/* These are inks from src/art/ink.stet. */
:root {
  --night: #1c1a33;
  --slate: #3f4c82;
  --sky: #6c9fc9;
  --wool: #f8f0dc;
  --maize: #e8ae55;
  --radius: 0px;
  --font-sans: "Iowan Old Style", "Palatino Linotype", Palatino, Georgia, serif;
  --font-heading: var(--font-sans);
  color-scheme: dark;
  background: var(--night);

  /* A scrollbar that came and went with the words would resize the picture. */
  overflow-y: scroll;
}

body, dialog { background: var(--night); color: var(--wool); font-size: 1.125rem; line-height: 1.35 }
h1, h2, p, ul { margin: 0 }
canvas { display: block; image-rendering: pixelated }

/* The canvases are 608 pixels wide together, and look best at a whole multiple of that. */
main { width: min(100%, 1216px); margin: 0 auto; padding: 0 0 3rem }
@media (min-width: 1860px) and (min-height: 1020px) { main { width: 1824px } }

main > header { display: flex; flex-wrap: wrap; align-items: center; gap: .4rem 1.25rem; padding: .5rem 0 }
h1 { color: var(--maize); font-size: 1.5rem; font-weight: 400 }

.stage { display: grid; grid-template-columns: minmax(0, 480fr) minmax(0, 128fr) }
#pass, #close-up { width: 100%; height: auto; outline: 2px solid var(--slate) }
.stage:has(.cords span) #pass { cursor: pointer }
.close-up { position: relative; align-self: start; container-type: inline-size }

/* Each button covers one cord, and has its name at the foot. */
.cords { position: absolute; inset: 5% 5% 0 13%; display: grid; grid-template-columns: repeat(3, minmax(0, 1fr)) }
.cords button {
  all: unset;
  position: relative;
  display: grid;
  grid-template-rows: 1fr 19cqw;
  justify-content: center;
  font-size: 6.2cqw;
  line-height: 1;
  text-align: center;
  touch-action: manipulation;
  user-select: none;
}
#cord-out { grid-column: 2 }
.cords button:has(span) { cursor: pointer }

/* A name can be wider than its button, so it lies above the others to get its own touches. */
.cords span { position: relative; z-index: 1; grid-row: 2; align-self: center; overflow: clip; overflow-clip-margin: 2px }

/* Chromium moves a finger's tap to whatever it covers best, which at a name's end may be the next name.
   A wider box wins that contest, and being clipped it takes no touches of its own. */
.cords span::before { content: ""; position: absolute; inset: 0 -24px }

/* An outline ends with its cord, since a name can be wider than the button. */
.outline { position: absolute; inset: 0 0 17% }
#cord-out .outline { bottom: 12% }
.cords button:has(span):hover .outline { outline: 2px dotted var(--sky); outline-offset: -2px }
.cords button:focus-visible .outline { outline: 2px solid var(--wool); outline-offset: -2px }

/* In a small close-up a name can be wider than its cord's button, so the middle one goes lower. */
@container (max-width: 240px) {
  .cords span { align-self: start; font-size: clamp(12px, 7.9cqw, 14px); white-space: nowrap }
  .cords button:nth-child(2) span { top: 1.1em }
}

@media (prefers-reduced-motion: no-preference) {
  .untouched span { animation: beckon 1.2s steps(2, jump-none) infinite }
}
@keyframes beckon { to { color: var(--maize); translate: 0 -4px } }

.dateline, .aside, .ingredients { color: var(--sky) }

/* Its room doesn't depend on its words, so they can't move the picture. */
.dateline { flex: 1 1 20em; overflow: hidden; white-space: nowrap; text-overflow: ellipsis }
.news { padding: .625rem .75rem; background: var(--slate); outline: 2px solid var(--slate) }

/* The height is set, so that what's below doesn't jump as the words change. */
.thoughts { display: grid; grid-template-columns: 1fr 1fr; align-content: start; gap: 1rem 2.5rem; min-height: 8rem; padding: .75rem }
.thoughts section { display: flex; flex-wrap: wrap; align-content: start; align-items: center; gap: .15rem 1.25rem }
.thoughts section p { width: 100% }
h2 { color: var(--maize); font-size: 1.6rem; font-weight: 400 }
.ingredients { display: flex; flex-wrap: wrap; gap: 0 1rem; padding: 0; font-size: .95rem }
.ingredients li { display: flex; align-items: center; gap: .4rem; margin: 0 }

.controls { display: flex; flex-wrap: wrap; gap: .5rem }
.controls button { min-height: 2rem; padding: 0 .75rem; border: 2px solid var(--slate); background: none; box-shadow: none; color: var(--wool); font-size: 1rem }
.controls button:hover { border-color: var(--sky) }
.controls button[aria-pressed=true] { border-color: var(--maize); background: var(--maize); color: var(--night) }
.controls button[aria-disabled=true] { opacity: .5; cursor: default }

/* A notice lies over the sky, clear of the cords and the buttons. It has a button in place of its ×. */
.toasts { --toasts-inset: 6rem auto auto 1rem }
.toasts .toast { border: 2px solid var(--maize); background: var(--night); color: var(--wool) }
.toasts .toast button { min-height: 40px; border: 2px solid var(--slate); background: none; color: var(--maize) }
.toasts .toast-dismiss { display: none }

/* These buttons sit at the end of the news, under the close-up. */
.cord-out-controls { float: right; flex-wrap: nowrap; gap: 2px; width: calc(100% * 128 / 608); height: 2.75rem; background: var(--night) }
.cord-out-controls button { flex: 1; min-width: 0; height: 100%; color: var(--maize); line-height: 1; white-space: normal }

/* The rows are level with the hundreds, the tens and the ones in src/art/khipu.stet. */
#own-cord { position: absolute; inset: 0 }
#own-cord:focus-visible { outline: 2px solid var(--wool); outline-offset: -2px }
.steps { position: absolute; inset-inline: 13% 5%; display: flex; justify-content: space-between; translate: 0 -50% }
.steps-hundred { top: 17% }
.steps-ten { top: 40% }
.steps-one { top: 70% }
.controls .steps button {
  width: max(42px, 22cqw);
  height: max(42px, 18cqw);
  padding: 0;
  background: var(--night);
  touch-action: manipulation;
  user-select: none;
}
#own-cord select {
  position: absolute;
  inset: 93.5% 5% auto 13%;
  translate: 0 -50%;
  width: 82%;
  height: max(40px, 18cqw);
  min-height: 0;
  border: 2px solid var(--slate);
  background-color: var(--night);
  color: var(--wool);
  font-size: 1rem;
}

.wall, .rafter, main > footer { margin-top: .5rem; padding: 1rem .75rem; border-top: 2px dotted var(--slate) }
.wall ul { display: flex; flex-wrap: wrap; gap: 1rem; padding: .5rem 0 0; list-style: none }
.wall li { margin: 0 }
.wall li p { margin-top: .25rem; font-size: 1rem }

/* With no gap between the drawings, their stretches of the rafter join up. */
.rafter ul { display: grid; grid-template-columns: repeat(auto-fill, var(--hung-width, 126px)); padding: 0; list-style: none }
.rafter li { margin: 0; font-size: .9em; text-align: center }
.rafter button { all: unset; display: block; width: 100%; padding-bottom: .4rem; cursor: pointer }
.rafter button:hover { color: var(--maize) }
.rafter button:focus-visible canvas { outline: 2px solid var(--wool); outline-offset: -2px }
.rafter button[aria-disabled=true] { color: var(--sky); cursor: default }
.rafter canvas { width: 100%; height: auto }
.rafter span { display: block }

main > footer { display: flex; flex-wrap: wrap; align-items: center; justify-content: space-between; gap: 1rem; font-size: .95rem }

@media (max-width: 1240px) { main > header { padding-inline: .75rem } }

/* A phone shows the pass, the news and the cords at once. The close-up takes the height that's left,
   but is never so small that a cord is under 40 pixels wide. */
@media (max-width: 720px), (max-height: 500px) {
  main { --cords-width: max(148px, var(--height-left) * 128 / 270); display: grid; font-size: 1rem }
  main > header, .wall, .rafter, main > footer { grid-column: 1 / -1 }
  main > header { align-content: space-evenly; gap: 0 .75rem; min-height: var(--header-height); padding-block: 0 }
  .stage { display: contents }
  .rafter { --hung-width: 84px }
  h1 { font-size: 1.1rem }
  h2 { font-size: 1.25rem }
  .controls button { padding: 0 .4rem; font-size: .85rem }
  .news, .thoughts { font-size: .95rem }
  .dateline, .ingredients { font-size: .85rem }
}

/* Upright, the cords go under the pass. The words go beside them, and so can't push them down. */
@media (max-width: 720px) {
  main {
    --header-height: 5.25rem;
    --height-left: calc(100svh - var(--header-height) - 100vw * 270 / 480 - 4px);
    grid-template: auto auto auto auto 1fr / min(var(--cords-width), 54%) minmax(0, 1fr);
  }
  .dateline { flex-basis: 100% }
  .pass { grid-column: 1 / -1 }
  .close-up { grid-area: 3 / 1 / 6; margin-top: 2px }
  .cord-out-controls { grid-area: 3 / 2; width: auto }
  .news { grid-area: 4 / 2; padding-block: .35rem; min-height: calc(4lh + .7rem) }
  .thoughts { grid-area: 5 / 2; grid-template-columns: minmax(0, 1fr) }
}

/* On its side, the cords are as tall as the pass and the news together. */
@media (min-width: 600px) and (max-height: 500px) {
  main {
    --header-height: 2.5rem;
    --height-left: calc(100svh - var(--header-height) - 2px);
    --pass-width: calc((var(--height-left) - 2.5rem) * 480 / 270);
    grid-template: auto auto 1fr / 1fr minmax(0, var(--pass-width)) var(--cords-width) 1fr;
  }
  main > header { flex-wrap: nowrap }
  .dateline { flex-basis: 0; max-height: 2lh; line-height: 1.15; white-space: normal }
  .pass { grid-area: 2 / 2 }
  .close-up { grid-area: 2 / 3 / 4; margin-top: 0 }
  .cord-out-controls { grid-area: 3 / 2; justify-self: end; width: 7rem; height: 2.5rem }
  .news { grid-area: 3 / 2; align-content: center; min-height: 0; margin-right: calc(7rem + 2px); padding-block: 0; line-height: 1.25 }
  .thoughts { grid-area: 4 / 1 / auto / -1; grid-template-columns: 1fr 1fr }
}
