.level { display: block; width: 100%; margin-bottom: 0.4rem; border-radius: 5px; box-shadow: 0 0 0 2px #111 }
.level text { font: 700 11px var(--font-sans); text-anchor: middle; fill: #6b5536 }
.face { fill: #a39d88; transition: fill 0.2s }
.face.lit { fill: #fbdf9c }
.needle { stroke: #17100a; stroke-width: 1.6; transition: rotate 110ms ease-out }

.pace { display: flex; margin: 0; padding: 0; overflow: hidden; border-radius: 5px; box-shadow: 0 0 0 2px #111; list-style: none }
.pace li { flex: 1; height: 1.7rem; margin: 0; background: #d9cfb2; color: #3a2c1a; font-size: 0.8rem; line-height: 1.7rem; text-align: center; white-space: nowrap }
.pace li + li { border-left: 1px solid #0003 }
.pace .true { flex: 1.7; background: #c5d8ac }
.pace li:has(b) { background: #fbdf9c; font-weight: 700 }
.pace .true:has(b) { background: #b5ee9f }
.pace b { margin-left: 0.3em; color: #a82e22 }
