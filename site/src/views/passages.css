.interviews { display: grid; grid-template-columns: repeat(auto-fit, minmax(min(26rem, 100%), 1fr)); gap: 1.25rem }
.interviews article { justify-content: start; align-content: start }
h3 span { font-weight: 400; font-style: italic }

.entry { display: grid; grid-template-columns: 1.6rem minmax(0, 1fr); gap: 0.7rem; --tone: #a3321f }
.entry.preserved { --tone: #22703f }
.entry > b { height: 1.6rem; border-radius: 50%; background: var(--tone); color: white; font-size: 0.85rem; line-height: 1.6rem; text-align: center }
.entry p { margin: 0 }
.words { font: 1.15rem / 1.35 var(--font-heading) }
.finding { font-size: 0.85rem; color: var(--tone) }
details { padding: 0; border: 0; font-size: 0.85rem }
summary { justify-content: start; gap: 0.5rem; padding: 0.15rem 0 }
