.winder input { width: 100% }
.pins { position: relative; height: 1.9rem; margin: 0 0.55rem }
.pins button { position: absolute; translate: -50%; width: 1.8rem; padding: 0; border: 0; border-radius: 50% 50% 50% 50% / 40% 40% 60% 60%; background: var(--paper); color: var(--ink) }
.pins .renewed { background: #8fcbff }

.viewer-note { margin: 0; color: var(--paper) }
.scribble { padding: 0.5rem 0.8rem; border: 1px solid #c9b68c; background: #e9dab4; font: 700 1rem var(--font-typed); rotate: -0.6deg }
.scribble small { display: block; font: 0.72rem var(--font-sans); letter-spacing: 0.1em; text-transform: uppercase }
.tape-note { min-height: 9rem }
