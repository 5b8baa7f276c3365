@import "stet/look";

@palette { color: #e09a32; gray: warm }

:root {
  --font-size: 15px;
  --font-heading: "Iowan Old Style", "Palatino Linotype", Palatino, Georgia, "Liberation Serif", serif;
  --font-typed: "American Typewriter", "Courier New", "Liberation Mono", monospace;
  --amber: #f0b04a;
  --paper: #f5ecd7;
  --ink: #2e2418;
  --head-leader: #5fc787;
  --tail-leader: #d9503f;
}

body { min-height: 100dvh; background: radial-gradient(90rem 46rem at 35% 8rem, #35271b, #16110d) #16110d no-repeat }
h1, h2, h3 { font-family: var(--font-heading) }

.room { max-width: 76rem; margin: auto; padding: 0 1.25rem 2rem; background: none }
.top { display: flex; align-items: center; gap: 0.5rem; padding: 0.7rem 0 }
.top h1 { margin: 0 auto 0 0; font-size: 1.35rem; color: var(--paper); outline: none }
.top .badge { font-family: var(--font-sans); vertical-align: middle }
.fresh-starts { display: flex; gap: inherit }

.stages { margin-bottom: 0.9rem }
.stage-number { width: 1.35rem; border-radius: 50%; background: #ffffff1c; font-size: 0.78rem; line-height: 1.35rem; text-align: center }
[aria-selected="true"] > .stage-number { background: var(--amber); color: var(--ink) }

/* Each stage has a picture on the left, and its controls or notes on the right. */
.stage { display: grid; grid-template-columns: minmax(0, 7fr) minmax(0, 5fr); gap: 1.25rem; align-items: start }
.stage.even { grid-template-columns: repeat(2, minmax(0, 1fr)) }
.column { display: grid; gap: 0.55rem }

.paper {
  --gap: 0.75rem;
  padding: 1.25rem 1.4rem;
  border-radius: 4px;
  background: var(--paper);
  color: var(--ink);
  box-shadow: 0 8px 20px #0007;
}
.paper button:not(.primary) { border: 1px solid #c2ad80; background: #fffaf0 }
.paper button:not(.primary):hover:enabled { background: #fbe7b8 }
.paper h3 { font-size: 1.15rem }
.paper h2 { font-size: 1.45rem }

.stamp {
  display: inline-block;
  padding: 0.1em 0.5em;
  border: 0.14em double;
  border-radius: 0.2em;
  color: #8a5a10;
  font-family: var(--font-typed);
  font-weight: 700;
  letter-spacing: 0.04em;
  text-transform: uppercase;
  rotate: -2deg;
}
.grade-archival, .grade-complete { color: #22703f }
.grade-words_lost { color: #a3321f }

.box-label { margin: 0; padding: 0.2rem 0.8rem; border: 1px solid #c9b68c; background: #fffaf0; list-style: none }
.box-label li { display: flex; flex-wrap: wrap; align-items: center; justify-content: space-between; gap: 0 1rem; margin: 0; padding: 0.35rem 0 }
.box-label li + li { border-top: 1px solid #c9b68c }
.box-label b { font: 700 1rem var(--font-typed) }

.steps { display: grid; gap: 0.2rem; margin: 0; padding: 0; list-style: none; counter-reset: step }
.steps li { display: flex; gap: 0.7rem; margin: 0; padding: 0.4rem 0.6rem; border-radius: 6px; color: #6b5c47 }
.steps li::before { counter-increment: step; content: counter(step); flex: 0 0 1em; font-weight: 700 }
.steps li.done::before { content: "✓"; color: #22703f }
.steps li[aria-current] { background: #f0b04a4d; color: var(--ink) }

@media (max-width: 56rem) {
  .room { padding-inline: 0.7rem }
  .top { flex-wrap: wrap }
  .top h1 { flex: 1 }
  .fresh-starts { order: 1; flex: 100%; flex-wrap: wrap }
  .stage, .stage.even { grid-template-columns: minmax(0, 1fr); gap: 0.8rem }
}

@media (max-width: 30rem) {
  .top { gap: 0.2rem }
  .top button { padding-inline: 0.55rem }
  .fresh-starts button { font-size: 0.87rem }
  .stages { justify-content: space-between; gap: 0 }
  .stages > [role="tab"] { gap: 0.25rem; font-size: 0.87rem }
}
