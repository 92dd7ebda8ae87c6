@import "stet/look";
@palette { color: #e9b13a; gray: cool }

:root {
  --font-heading: "Iowan Old Style", "Palatino Linotype", Palatino, Georgia, "Liberation Serif", serif;
  --cream: #fbf1d8;
  --gold: #f0b848;
  --ink: #3a2210;
  --slate: rgb(11 28 40 / 0.82);
}

html, body { margin: 0; height: 100%; overflow: hidden; background: #27506a; }
main { color: var(--cream); user-select: none; -webkit-user-select: none; }
canvas { position: fixed; inset: 0; width: 100%; height: 100%; touch-action: none; cursor: grab; }
canvas:focus-visible { outline: 3px solid var(--gold); outline-offset: -3px; }
canvas:active { cursor: grabbing; }
.masthead, .caption, .toolbar { position: fixed; pointer-events: none; }

.masthead { top: 1rem; left: 1rem; width: 12rem; padding: 0.9rem 1rem; border-radius: 0.9rem; background: var(--slate); }
h1 { margin: 0; font: 700 1.9rem/0.95 var(--font-heading); }
h1 span { display: block; font-style: italic; font-weight: 400; color: var(--gold); }

.ledger { display: grid; grid-template-columns: 1fr; gap: 0.1rem; margin: 0.7rem 0 0; font-size: 0.8rem; }
.ledger div { display: flex; justify-content: space-between; }
.ledger :is(dt, dd) { margin: 0; color: inherit; font: inherit; font-variant-numeric: tabular-nums; white-space: nowrap; }
.ledger .nothing { opacity: 0.6; }

.legend { display: flex; justify-content: space-between; margin: 0.6rem 0 0; padding-top: 0.6rem; background: linear-gradient(to right in srgb-linear, #14206b, #6a2590, #cc3f58, #f99a1c, #fff7b8) top / 100% 0.5rem no-repeat; font-size: 0.72rem; }

.caption { top: 0.7rem; left: 50%; translate: -50%; width: max-content; max-width: calc(100vw - 28rem); margin: 0; padding: 0.35rem 1.3rem; border-radius: 1.5rem; background: var(--slate); text-align: center; line-height: 1.15; }
.caption p { margin: 0; font: 1.15rem/1.2 var(--font-heading); }
.caption small { color: var(--gold); }

.toolbar { inset: auto 0 0.8rem; display: grid; grid-template-columns: 1fr auto 1fr; gap: 0.7rem; align-items: center; }
.toolbar > * { pointer-events: auto; }
.toolbar button { border-radius: 2rem; }
.tray { display: flex; justify-self: start; align-items: center; padding: 0.25rem; border-radius: 2rem; background: var(--slate); }
.tray:first-child { justify-self: end; }
.tray > svg { margin: 0 0.3rem 0 0.6rem; color: var(--gold); }
.tray button { color: var(--cream); }
.tray [aria-pressed="true"] { background: var(--cream); color: var(--ink); }

.main { width: 10.5rem; height: 2.9rem; border: 0; background: linear-gradient(#f8cd6c, var(--gold)) no-repeat var(--cream); box-shadow: 0 3px 12px #0007; color: var(--ink); font: 700 1.25rem var(--font-heading); transition: background-size 0.2s linear; }
.main.ready { animation: beckon 0.9s infinite; }

.verdict { position: fixed; top: 50%; right: max(1rem, 50vw - 31vh - 17.5rem); translate: 0 -50%; display: grid; gap: 0.55rem; width: 17.5rem; padding: 1.2rem 1.3rem; border-radius: 0.3rem; background: var(--cream); box-shadow: 8px 12px 24px #0008; color: var(--ink); rotate: 1.5deg; animation: arrive 0.5s 1.2s backwards; }
.verdict header { display: flex; justify-content: space-between; align-items: center; gap: 0.5rem; padding-bottom: 0.6rem; border-bottom: 3px double #c9ad78; }
.verdict h2 { margin: 0; font: 700 1.25rem/1.1 var(--font-heading); }
.verdict q { margin-top: 0.3rem; font: italic 1.15rem/1.25 var(--font-heading); }
.verdict small { color: #75562f; }
.score { margin: 0; font-family: var(--font-heading); white-space: nowrap; }
.score b { font-size: 3.2rem; line-height: 1; color: #b04622; }
.mark { display: grid; grid-template-columns: 5.2rem 1fr 2.1rem; align-items: center; }
.mark b { text-align: right; }
.track, .track span { display: block; height: 0.45rem; border-radius: 1rem; background: #e8d7ae; }
.track span { background: #27489a; }

@keyframes beckon { from { box-shadow: 0 0 0 0 var(--gold); } to { box-shadow: 0 0 0 1rem transparent; } }
@keyframes arrive { from { opacity: 0; transform: translateX(2rem); } }

/* In a tall window, the panels go above and below the griddle. */
@media (max-aspect-ratio: 5/4) {
  .masthead { inset: 0 0 auto; width: auto; padding: 0.5rem 0.8rem; border-radius: 0; text-align: center; }
  h1 { font-size: 1.4rem; }
  h1 span { display: inline; }
  .ledger { grid-template-columns: repeat(4, 1fr); margin-top: 0.3rem; font-size: 0.72rem; line-height: 1.3; }
  .ledger div { display: block; }
  .caption { top: 5.2rem; max-width: 94vw; }
  .masthead:has(.legend) + .caption { top: 7.4rem; }
  .verdict { inset: auto 0 4.6rem; width: min(22rem, 92vw); margin: auto; padding: 0.7rem 1.1rem; gap: 0.15rem; translate: none; rotate: none; }
  .verdict header { padding-bottom: 0.2rem; }
  .caption:has(+ .verdict) { display: none; }
}

@media (max-width: 44rem) and (max-aspect-ratio: 5/4) {
  .toolbar { display: flex; flex-wrap: wrap; justify-content: center; gap: 0.4rem 0.25rem; }
  .main { order: -1; margin: 0 25%; }
  .verdict { bottom: 7.8rem; }
}

@media (max-width: 44rem) {
  .tray button { min-width: 0; padding: 0 0.45rem; font-size: 0.8rem; }
  .tray .icon { width: 1.95rem; }
}

/* Without the flame's icon, the two trays still fit side by side. */
@media (max-width: 22.4rem) {
  .tray > svg { display: none; }
}

/* On a phone that's held sideways, the verdict takes the caption's place above the buttons. */
@media (max-height: 28rem) and (aspect-ratio > 5/4) {
  .verdict { top: 0.7rem; padding: 0.7rem 1.1rem; gap: 0.15rem; translate: none; rotate: none; }
  .verdict header { padding-bottom: 0.2rem; }
  .caption:has(+ .verdict) { display: none; }
}

/* If it were centered there, the caption would wrap into a column over the griddle. */
@media (max-width: 44rem) and (aspect-ratio > 5/4) {
  .caption { left: 13.7rem; max-width: calc(100vw - 14.7rem); translate: none; }
  .caption p { font-size: 0.9rem; }
}
