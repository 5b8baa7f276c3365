.picture { position: relative; container-type: inline-size }
.picture:has(.tape-end) :global(svg) { touch-action: none }

/* The wide, faint stroke makes the end easier to pick up. */
.tape-end { fill: var(--head-leader); stroke: #7be0a144; stroke-width: 22; cursor: grab }
.tape-end.tail { fill: var(--tail-leader); stroke: #f0806f44 }

/* Chromium gives a broad touch to the nearest thing that answers a press, and this makes the end one. */
.tape-end:active { cursor: grabbing }

.part {
  position: absolute;
  translate: -50% -50%;
  width: max(6cqw, 24px);
  height: max(6cqw, 24px);
  min-height: 0;
  padding: 0;
  border: 2px dashed var(--amber);
  border-radius: 50%;
  cursor: pointer;
}
.part:hover { background: #f0b04a55 }
.part.passed { border: 2px solid var(--head-leader) }

.part span {
  position: absolute;
  top: calc(100% + 4px);
  left: 50%;
  translate: -50%;
  padding: 0 0.5em;
  border-radius: 4px;
  background: #15100cdd;
  color: #f6ead3;
  font-size: max(1.8cqw, 9px);
  white-space: nowrap;
}
.part-behind_heads span, .part-capstan span { top: auto; bottom: calc(100% + 4px) }
.part-shutoff_arm span { left: 0; translate: none }
.part-under_roller span { top: 20%; left: calc(100% + 4px); translate: none }
