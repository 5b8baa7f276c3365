.coach { display: flex; align-items: center; gap: 1rem; padding: 0.7rem 1.1rem; min-height: 5rem; border-left: 6px solid var(--amber) }
.coach p { flex: 1; margin: 0; font: 1.1rem / 1.35 var(--font-heading) }
