.report { display: grid; grid-template-columns: minmax(0, 1fr); gap: 1.6rem }
.blank { max-width: 30rem; margin: 3rem auto }

.summary { display: flex; flex-wrap: wrap; align-items: center; justify-content: space-between; gap: 1rem 2rem }
.summary > div { flex: 1 1 15rem }
.summary p { margin: 0.6rem 0 0 }
.summary dl { display: flex; flex-wrap: wrap; gap: 0.6rem 1.8rem; margin: 0 }
.summary dt { font-size: 0.8rem; color: #6b5c47 }
.summary dd { margin: 0; font: 700 1.6rem var(--font-heading) }

.map { --strip-height: 9rem; display: grid; gap: 0.5rem }
.map header { display: flex; align-items: center; justify-content: space-between }

.tag { display: grid; place-content: center }
.tag span { padding: 0.05rem 0.45rem; border-radius: 1rem; background: #15100ce0; color: var(--paper); font-size: 0.8rem; font-weight: 600; white-space: nowrap }
.tag i { font-style: normal; font-weight: 400 }

@media (max-width: 56rem) {
  .tag span { padding-inline: 0.25rem; font-size: 0.65rem }
  .tag i { display: none }
}
