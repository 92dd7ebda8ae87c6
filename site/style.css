@import "stet/look";
@palette { color: #e9b13a; gray: cool }

:root {
  --font-heading: "Iowan Old Style", "Palatino Linotype", Palatino, Georgia, "Liberation Serif", serif;
  --cream: #fbf1d8;
  --gold: #f0b848;
  --ink: #3a2210;
  --slate: rgb(11 28 40 / 0.82);
}

html, body { margin: 0; height: 100%; overflow: hidden; background: #27506a; }
main { --toolbar: 4.2rem; color: var(--cream); user-select: none; -webkit-user-select: none; }
canvas { position: fixed; inset: 0; width: 100%; height: 100%; touch-action: none; cursor: grab; }
canvas:focus-visible { outline: 3px solid var(--gold); outline-offset: -3px; }
canvas:active { cursor: grabbing; }
.masthead, .caption, .toolbar, .clearing { position: fixed; pointer-events: none; }

/* The camera keeps the iron inside one of these unseen boxes, and the served crepe inside the other,
   so no panel may reach into them. They leave room for the most that each panel ever holds, since the
   iron mustn't move under a hand when the advice changes or the legend appears. */
.clearing { inset: 4.2rem 0 var(--toolbar) 13.2rem; min-width: 4rem; min-height: 4rem; }
.for-crepe { right: 19rem; }

.masthead { top: 1rem; left: 1rem; width: 12rem; padding: 0.9rem 1rem; border-radius: 0.9rem; background: var(--slate); }
h1 { margin: 0; font: 700 1.9rem/0.95 var(--font-heading); }
h1 span { display: block; font-style: italic; font-weight: 400; color: var(--gold); }

.ledger { display: grid; grid-template-columns: 1fr; gap: 0.1rem; margin: 0.7rem 0 0; font-size: 0.8rem; }
.ledger div { display: flex; justify-content: space-between; }
.ledger :is(dt, dd) { margin: 0; color: inherit; font: inherit; font-variant-numeric: tabular-nums; white-space: nowrap; }
.ledger .nothing { opacity: 0.6; }

/* The rake's figure takes a press even while it's no button, or a second tap would fall through and
   put the rake down. It reaches a little above and below its outline, and further for a finger. */
.ledger .rake { --reach: 0.25rem; position: relative; isolation: isolate; margin: calc(-1 * var(--reach)) -0.35rem; padding: var(--reach) 0.35rem; pointer-events: auto; touch-action: none; }
.rake button { all: unset; cursor: pointer; }
.rake button::before, .rake button::after { content: ""; position: absolute; inset: 0; }
.rake button::before { z-index: -1; inset-block: calc(var(--reach) - 1px); border: 1px solid var(--gold); border-radius: 0.35rem; background: rgb(240 184 72 / 0.22); }
.rake button:focus-visible::before { outline: 2px solid var(--cream); }
@media (any-pointer: coarse) { .ledger .rake { --reach: 0.9rem; } }

.legend { display: flex; justify-content: space-between; margin: 0.4rem 0 0; padding-top: 0.6rem; background: linear-gradient(to right in srgb-linear, #14206b, #6a2590, #cc3f58, #f99a1c, #fff7b8) top / 100% 0.5rem no-repeat; font-size: 0.72rem; line-height: 1; }

.caption { top: 0.7rem; left: 50%; translate: -50%; width: max-content; max-width: calc(100vw - 28rem); margin: 0; padding: 0.35rem 1.3rem; border-radius: 1.5rem; background: var(--slate); text-align: center; line-height: 1.15; }
.caption p { margin: 0; font: 1.15rem/1.2 var(--font-heading); }
.caption small { color: var(--gold); }

.toolbar { inset: auto 0 0.8rem; display: grid; grid-template-columns: 1fr auto 1fr; gap: 0.7rem; align-items: center; }
.toolbar > * { pointer-events: auto; }
.toolbar button { border-radius: 2rem; }
.tray { display: flex; justify-self: start; align-items: center; padding: 0.25rem; border-radius: 2rem; background: var(--slate); }
.tray:first-child { justify-self: end; }
.tray > svg { margin: 0 0.3rem 0 0.6rem; color: var(--gold); }
.tray button { color: var(--cream); }
.tray [aria-pressed="true"] { background: var(--cream); color: var(--ink); }

.main { width: 10.5rem; height: 2.9rem; border: 0; background: linear-gradient(#f8cd6c, var(--gold)) no-repeat var(--cream); box-shadow: 0 3px 12px #0007; color: var(--ink); font: 700 1.25rem var(--font-heading); transition: background-size 0.2s linear; }
.main.ready { animation: beckon 0.9s infinite; }

/* The dark gap sets the ring off from a button that has filled with gold. */
@media (prefers-reduced-motion: reduce) {
  .main.ready { animation: none; box-shadow: 0 0 0 2px var(--ink), 0 0 0 5px var(--gold); }
}

.verdict { position: fixed; top: 50%; right: max(1rem, 50vw - 31vh - 17.5rem); translate: 0 -50%; display: grid; gap: 0.55rem; width: 17.5rem; padding: 1.2rem 1.3rem; border-radius: 0.3rem; background: var(--cream); box-shadow: 8px 12px 24px #0008; color: var(--ink); rotate: 1.5deg; animation: arrive 0.5s 1.2s backwards; }
.verdict header { display: flex; justify-content: space-between; align-items: center; gap: 0.5rem; padding-bottom: 0.6rem; border-bottom: 3px double #c9ad78; }
.verdict h2 { margin: 0; font: 700 1.25rem/1.1 var(--font-heading); }
.verdict q { margin-top: 0.3rem; font: italic 1.15rem/1.25 var(--font-heading); }
.verdict small { color: #75562f; }
.score { margin: 0; font-family: var(--font-heading); white-space: nowrap; }
.score b { font-size: 3.2rem; line-height: 1; color: #b04622; }
.mark { position: relative; isolation: isolate; display: grid; grid-template-columns: 6rem 1fr 2.1rem; align-items: center; margin: -0.2rem -0.5rem; padding: 0.2rem 0.5rem; }
.mark > :first-child { white-space: nowrap; }
.mark b { text-align: right; }
.track, .track span { display: block; height: 0.45rem; border-radius: 1rem; background: #e8d7ae; }
.track span { background: #27489a; }

/* A side's name is a button, which reaches over the whole of its mark. */
.mark button { all: unset; white-space: nowrap; cursor: pointer; }
.mark button::before, .mark button::after { content: ""; position: absolute; inset: 0; border-radius: 0.35rem; }
.mark button::after { border: 1px solid #c9ad78; }
.mark [aria-pressed="true"]::before { z-index: -1; background: #f8d98f; }
.mark [aria-pressed="true"] + .track { background: var(--cream); }
.mark button:focus-visible::after { outline: 2px solid #27489a; }

dialog h2:focus { outline: none; }

/* A crepe that's on its way to the plate waits for the help, and so does its verdict. */
main:has(dialog) .verdict { animation-play-state: paused; }

@keyframes beckon { from { box-shadow: 0 0 0 0 var(--gold); } to { box-shadow: 0 0 0 1rem transparent; } }
@keyframes arrive { from { opacity: 0; transform: translateX(2rem); } }

/* In a window of this shape, the crepe's curve passes below the masthead's corner. */
@media (min-aspect-ratio: 8/5) and (min-height: 37.5rem) {
  .for-crepe { left: 0; }
}

/* Unless the window is both wide and large, the verdict is set smaller. */
@media (max-aspect-ratio: 5/4) or (max-width: 56rem) or (max-height: 28rem) {
  .verdict { gap: 0.2rem 0.8rem; padding: 0.45rem 0.7rem; font-size: 0.8rem; line-height: 1.2; rotate: none; }
  .verdict header { gap: 0.3rem; padding-bottom: 0.15rem; }
  .verdict h2 { font-size: 1rem; }
  .verdict q { margin: 0; font-size: 0.92rem; line-height: 1.15; }
  .verdict small { font-size: 0.75rem; }
  .score b { font-size: 2rem; }
  .mark { grid-template-columns: 5.2rem 1fr 1.7rem; margin: -1px -0.2rem; padding: 1px 0.2rem; }
  .mark:has(button) { min-height: 1.5rem; }
}

/* In a tall window, the panels go above and below the griddle. */
@media (max-aspect-ratio: 5/4) {
  main { --masthead: 6.4rem; }
  .masthead { inset: 0 0 auto; width: auto; padding: 0.5rem 0.8rem; border-radius: 0; text-align: center; }
  h1 { font-size: 1.4rem; }
  h1 span { display: inline; }
  .ledger { grid-template-columns: repeat(4, 1fr); margin-top: 0.3rem; font-size: 0.72rem; line-height: 1.3; }
  .ledger div { display: block; }
  .ledger .rake { --reach: 0.45rem; margin-inline: 0.1rem; padding-inline: 0; }
  .caption { top: calc(var(--masthead) + 0.2rem); max-width: 94vw; }
  .caption:has(+ .verdict) { display: none; }
  .verdict { inset: auto 0 var(--toolbar); grid-template-columns: repeat(4, auto); column-gap: 0.5rem; width: min(24rem, 95vw); margin: auto; translate: none; }
  .verdict > :not(.mark) { grid-column: 1 / -1; }
  .mark { grid-template-columns: 1fr 1.7rem; font-size: 0.75rem; }
  .mark > :first-child { grid-column: span 2; }
  .for-iron { inset: calc(var(--masthead) + 3.9rem) 0 var(--toolbar); }
  .for-crepe { inset: var(--masthead) 0 calc(var(--toolbar) + 9rem); }
}

/* On a phone, the legend takes the title's place. */
@media (max-aspect-ratio: 5/4) and (max-height: 50rem) {
  main { --masthead: 3.9rem; }
  .masthead { display: grid; grid-template-rows: 1.3rem auto; padding-block: 0.25rem; }
  h1 { font-size: 1.25rem; }
  .masthead:has(.legend) h1 { display: none; }
  .legend { order: -1; margin: 0; }
  .ledger { margin-top: 0.1rem; }
}

@media (max-width: 44rem) and (max-aspect-ratio: 5/4) {
  main { --toolbar: 6.6rem; }
  .toolbar { bottom: 0.4rem; display: flex; flex-wrap: wrap; justify-content: center; gap: 0.3rem 0.25rem; }
  .tray { padding-block: 0.1rem; }
  .main { order: -1; height: 2.6rem; margin: 0 25%; }
  .caption p { font-size: 1rem; }
}

@media (max-width: 44rem) {
  .tray button { min-width: 0; padding: 0 0.45rem; font-size: 0.8rem; }
  .tray .icon { width: 1.95rem; }
}

/* Without the flame's icon, the two trays still fit side by side. */
@media (max-width: 22.4rem) {
  .tray > svg { display: none; }
}

/* In a small wide window, the panels on either side are narrower. */
@media (aspect-ratio > 5/4) and ((max-width: 56rem) or (max-height: 28rem)) {
  main { --verdict: clamp(11.5rem, 28vw, 17.5rem); }
  .masthead { top: 0.5rem; left: 0.4rem; width: 8.8rem; padding: 0.6rem 0.5rem; }
  h1 { font-size: 1.3rem; }
  .ledger, .legend { font-size: 0.7rem; }
  .caption { max-width: calc(100vw - 20rem); }
  .verdict { right: 0.4rem; width: var(--verdict); }
  .clearing { left: 9.3rem; }
  .for-crepe { right: calc(var(--verdict) + 0.5rem); }
}

/* On a phone that's held sideways, the caption goes beside the griddle, until the verdict comes. */
@media (aspect-ratio > 5/4) and ((max-width: 44rem) or (max-height: 28rem)) {
  .caption, .verdict { inset: 0.5rem 0.4rem auto auto; width: var(--verdict); max-width: none; translate: none; }
  .caption { padding: 0.6rem 0.7rem; border-radius: 0.9rem; }
  .caption p { font-size: 1rem; }
  .caption:has(+ .verdict) { display: none; }
  .clearing { top: 0.2rem; right: calc(var(--verdict) + 0.5rem); }
}
