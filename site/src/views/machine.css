.machine { display: block; width: 100%; border-radius: 2.5% / 3.75%; box-shadow: 0 10px 20px #0008; user-select: none }
.engraved { font: 600 12px var(--font-sans); letter-spacing: 0.22em; fill: #b8c4bf }
.sticker { font: 700 32px var(--font-typed); text-anchor: middle; fill: #3a2a1a }
.ribbon { fill: none; stroke: #d0803f; stroke-width: 3.5; stroke-linecap: round }

.flange { fill: url(#steel); stroke: #0006 }
.flange.amber { fill: #e8b05a; fill-opacity: 0.5; stroke: #f6d9a3 }

.pinch-roller { transition: translate 0.12s }
.engaged .pinch-roller { translate: 0 -11px }

.record-lamp { fill: #40201c; stroke: #111 }
.record-lamp.lit { fill: #ff5240; filter: drop-shadow(0 0 6px #ff5240) }

/* The tape moves in whole steps, which would look jerky at the slowest speed. */
.spinning { transition: rotate 70ms linear }

/* Turning the pair over about the middle of the machine is just what a flip is. */
.flipping { transform-origin: 360px 0; animation: turn-over 0.8s ease-in-out }
@keyframes turn-over { from { scale: -1 1 } }

@media (prefers-reduced-motion: reduce) {
  .flipping { animation: none }
}
