.handbook { width: min(52rem, 100% - 1.5rem); max-width: none; background: var(--paper); color: var(--ink) }
header { display: flex; align-items: center; justify-content: space-between; gap: 1rem }
h2 { font-size: 1.45rem }
h3 { font-size: 1.1rem }
p { margin: 0.3rem 0 0 }

.topics { display: grid; grid-template-columns: repeat(auto-fit, minmax(min(20rem, 100%), 1fr)); gap: 1.1rem 2rem }

.sides { display: grid; grid-template-columns: 1fr 1fr; gap: 1rem; margin-top: 0.6rem; font-size: 0.8rem }
.sides div { display: grid; gap: 2px }
.sides span { padding-inline: 0.5rem; color: white; white-space: pre }
.voice-1 { background: #b5482f }
.voice-2 { background: #2f6079 }
.voice-3 { background: #8a5a10 }
.voice-4 { background: #4c7355 }

.garble { display: block; margin: 0.4rem 0 0 }
.garble dt { font-weight: 400; color: inherit }
.garble dd { margin: 0.1rem 0 0.4rem; padding: 0.1rem 0.5rem; border-radius: 3px; background: #0c0f0d; color: #eaf7df; font-family: var(--font-heading) }

.keys { display: grid; grid-template-columns: repeat(auto-fill, minmax(9rem, 1fr)); gap: 0 2rem }
