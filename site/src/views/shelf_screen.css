.hero { display: grid; grid-template-columns: 1fr 1fr; gap: 3.5rem; align-items: center; margin: 0.5rem 0 2.2rem }
.hero h2 { font-size: clamp(1.7rem, 3.4vw, 2.7rem); line-height: 1.1; color: var(--paper) }
.hero p { font-size: 1.08rem }
.hero b { color: var(--amber) }
.hero .kicker { font: 700 0.9rem var(--font-typed); letter-spacing: 0.06em; text-transform: uppercase; color: var(--amber) }

.showpiece :global(.spinning) { animation: spin 7s linear infinite }
.showpiece :global(.take-up .spinning) { animation-duration: 5.4s }
@keyframes spin { from { rotate: 360deg } to { rotate: 0deg } }

.so-far { margin: 0 0 1rem; padding: 0 1.2rem; color: var(--paper) }

.shelf {
  display: grid;
  grid-template-columns: repeat(5, minmax(0, 1fr));
  gap: 1.4rem;
  margin: 0;
  padding: 0 1.2rem;
  border-bottom: 14px solid #5b3a22;
  box-shadow: 0 14px 14px -8px #000;
  list-style: none;
}
.shelf li { display: grid; margin: 0; container-type: inline-size }

/* A box is square, unless its marks and its label need more room. */
.carton { display: grid; grid-template: 1fr auto auto / minmax(0, 1fr); gap: 0; width: 100%; height: 100%; min-height: 100cqw; padding: 0.6rem; border-radius: 3px; background: var(--card-color); box-shadow: inset -5px 0 #0003; cursor: pointer; transition: translate 0.15s }
.carton:hover, .carton:focus-visible { translate: 0 -8px }
.carton-net_loft { --card-color: #b5482f }
.carton-flood { --card-color: #2f6079 }
.carton-market { --card-color: #c9952f }
.carton-reused { --card-color: #4c7355 }
.carton-unmarked { --card-color: #8a7357 }

.lid { display: grid; place-items: center; height: 100%; min-height: 5.5rem; background: radial-gradient(circle closest-side, #f5ecd7 0 34%, #0005 35% 72%, #0002 73% 88%, #0000 89%) }
.number { font: 700 1.5rem var(--font-heading); color: var(--ink) }
.marks { display: grid; justify-items: center; gap: 0.2rem }
.marks:has(.stamp) { padding-bottom: 0.6rem }
.marks .stamp { background: var(--paper); font-size: min(0.85rem, 7cqw); white-space: nowrap; rotate: -4deg }
.marks .passed { color: #24507d }
.label { display: grid; padding: 0.45rem 0.6rem; background: var(--paper); color: var(--ink); text-align: start }
.label strong { font: 700 1.05rem var(--font-typed) }
.label small { color: #6b5c47 }
.label .count { margin-top: 0.2rem; font-size: 0.87rem; font-weight: 700 }

@media (max-width: 56rem) {
  .hero { grid-template-columns: 1fr; gap: 1rem; margin-bottom: 1.4rem }
  .showpiece { order: -1; max-width: 26rem }
  .shelf { grid-template-columns: repeat(auto-fill, minmax(9.5rem, 1fr)); gap: 0.8rem; padding: 0 }
  .so-far { padding: 0 }
}

@media (prefers-reduced-motion: reduce) {
  .showpiece :global(.spinning) { animation: none }
}
