.progress { display: grid; gap: 0.6rem; margin-top: 0.9rem }
header { display: flex; flex-wrap: wrap; justify-content: space-between; align-items: baseline; gap: 0.2rem 1rem }
h2 { font-size: 1.1rem; color: var(--paper) }

.heard-so-far { cursor: pointer }
.heard-so-far :global(.fate-unheard) { display: none }

.head { position: absolute; inset-block: -5px; width: 3px; translate: -50%; border-radius: 2px; background: #fff; box-shadow: 0 0 0 1px #0009 }

/* Mirroring both ways shows what a flip does: the ends change places, and so do the tracks. */
.flipping .heard-so-far { animation: turn-over 0.8s ease-in-out }
@keyframes turn-over { from { scale: -1 -1 } 50% { scale: 1 -1 } }

@media (prefers-reduced-motion: reduce) {
  .flipping .heard-so-far { animation: none }
}
