.transport { display: flex; gap: 4px; padding: 5px 5px 8px; border-radius: 10px; background: #0d0b09 }

.key {
  flex: 1;
  flex-direction: column;
  gap: 2px;
  min-width: 0;
  height: 3.5rem;
  padding: 0;
  border: 0;
  border-radius: 5px;
  background: linear-gradient(#f6efdd, #d8ccb0);
  box-shadow: 0 4px 0 #8f8368;
  color: var(--ink);
  font-size: clamp(0.66rem, 2.6vw, 0.82rem);
  font-weight: 600;
}
.key.record { background: linear-gradient(#cf4636, #a82e22); box-shadow: 0 4px 0 #661a12; color: white }
.key[aria-pressed="true"], .key:active:enabled { translate: 0 4px; box-shadow: inset 0 3px 6px #0007 }
.key[aria-pressed="true"]:not(.record) { background: var(--amber) }
.key:disabled { opacity: 0.4 }

.counter { display: flex; justify-content: space-between; margin: 0; font-size: 0.85rem; color: #c3b49a }
.counter b { padding: 0.1em 0.35em; border-radius: 3px; background: #0d0b09; color: var(--paper); font-family: var(--font-mono) }
