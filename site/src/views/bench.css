.bench { display: block; width: 100%; border-radius: 14px; box-shadow: 0 10px 18px #0008; user-select: none }
.bench text { font: 700 17px var(--font-sans); fill: #fff; stroke: #0008; stroke-width: 3; paint-order: stroke }

.oxide { fill: #7b4322 }
.leader { fill: var(--head-leader) }
.leader.tail { fill: var(--tail-leader) }
.sheen { fill: url(#sheen) }
.bench .printed { font-size: 22px; letter-spacing: 0.4em; text-anchor: middle; fill: #0009; stroke: none }
.bench .note { font: italic 16px var(--font-heading); fill: #c5d6cf; stroke: none }
.fluid { fill: #b9b4a6 }

/* At a splice the viewer moves up between the winders, so that both can be seen. */
.viewer { transition: translate 0.25s, scale 0.25s }
.viewer.lifted { translate: 0 -192px; scale: 0.86 }

.cut { stroke: #2c160a; stroke-width: 1.5 }
.cut.gaping { stroke: #1b1512; stroke-width: 13 }
.patch { fill: #fffdf5; fill-opacity: 0.55; stroke: #fff7 }
.patch-yellowed { fill: #f3d774 }
.patch-brittle { fill: #d8a23f; fill-opacity: 0.7 }
.patch-oozing { fill: #cfc39a }
.patch-renewed { fill: #8fcbff; fill-opacity: 0.75 }
.crack { fill: none; stroke: #3a2008; stroke-width: 2.5 }
.glue { fill: #3b2f12; fill-opacity: 0.8; stroke: #d9b95c }
.crease { fill: none; stroke: #e2c3a4; stroke-width: 5; opacity: 0.6 }

.bare-ends path { stroke: #2c160a; transition: translate 0.5s }
.bare-ends:not(.butted) :first-child { translate: -34px }
.bare-ends:not(.butted) :last-child { translate: 34px }

@media (prefers-reduced-motion: reduce) {
  .viewer { transition: none }
}
