.monitor { padding: 0.7rem 0.9rem; border: 1px solid #3d3226; border-radius: 10px; background: #0c0f0d; box-shadow: inset 0 0 30px #000 }
.speaker { min-height: 1lh; margin: 0; font-size: 0.75rem; letter-spacing: 0.12em; text-transform: uppercase; color: #9aa89c }

/* When there are too many words to fit, it's the oldest that are cut off. */
.caption {
  display: flex;
  flex-wrap: wrap;
  align-content: flex-end;
  max-width: none;
  height: 3.9em;
  margin: 0.2rem 0 0.6rem;
  overflow: hidden;
  font: 1.3rem / 1.3 var(--font-heading);
  color: #eaf7df;
  white-space: pre;
}
.garbled { font-style: italic; color: #ffc670 }
.voice-1 { color: #8fd0ff }
.voice-2 { color: #ffa3c4 }
.voice-3 { color: #c5b3ff }

.lamps { display: grid; grid-template-columns: repeat(5, minmax(0, 1fr)); gap: 0.3rem; margin: 0; padding: 0; list-style: none }
.lamps li {
  margin: 0;
  padding: 0.2rem 0;
  border-radius: 3px;
  background: #1b201c;
  color: #818b83;
  font-size: clamp(0.56rem, 2.3vw, 0.72rem);
  font-weight: 700;
  text-align: center;
  text-transform: uppercase;
}
.lamps .lit { background: var(--amber); color: #201405; box-shadow: 0 0 12px #f0b04a88 }
.lamps .clear.lit { background: #7ee09f; box-shadow: 0 0 12px #7ee09f88 }
