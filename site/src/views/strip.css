.strip { display: grid; grid-template: var(--strip-height, 6rem) 1.4rem / 1.3rem minmax(0, 1fr) }
.numbers, .tape { display: grid; grid-template-rows: repeat(4, 1fr) }
.numbers { align-items: center; font-size: 0.78rem; line-height: 1; color: #a8997f }
.numbers .on { font-weight: 700; color: var(--amber) }

.tape { position: relative; border-radius: 3px; background: #3d2414 }
.lane + .lane { border-top: 1px solid #0005 }
.lane.on { background: #683c1e }
.splice { position: absolute; inset-block: 0; translate: -50%; border-left: 2px dotted #fff7 }
.patch { position: absolute; border-block: 2px solid transparent }

.ruler { position: relative; grid-column: 2; font: 0.72rem var(--font-mono); color: #a8997f }
.ruler span { position: absolute; padding-top: 0.45rem; translate: -50%; background: linear-gradient(#a8997f 0 0) top / 1px 0.35rem no-repeat }
.ruler :first-child { translate: none; background-position: top left }
.ruler :last-child { translate: -100%; background-position: top right }

/* Each fate has its own texture, so that color isn't the only way to tell them apart. */
.fate { background-clip: padding-box !important }
.fate-captured { background: #62c98a }
.fate-replayed { background: repeating-linear-gradient(90deg, #62c98a 0 3px, #2f6fd0 3px 8px) }
.fate-garbled { background: repeating-linear-gradient(135deg, #f0b04a 0 5px, #a86a14 5px 8px) }
.fate-heard { background: #b3a68f }
.fate-torn { background: repeating-conic-gradient(#e5483a 0 25%, #47100b 0 50%) 0 0 / 8px 8px }
.fate-unheard { background: radial-gradient(#c9a98a 1px, #2a190e 1.5px) 0 0 / 6px 6px }
.recorded { background: #4f86b8 }

.legend { display: flex; flex-wrap: wrap; gap: 0.2rem 1rem; margin: 0; padding: 0; list-style: none; font-size: 0.8rem; color: #c3b49a }
.legend li { display: flex; align-items: center; gap: 0.35rem; margin: 0 }
.legend .fate { width: 1.3rem; height: 0.8rem; border-radius: 2px }
