.controls { display: grid; gap: 0.7rem; padding: 0.8rem; border-radius: 10px; background: linear-gradient(135deg, #3d4f4f, #263434); box-shadow: 0 8px 20px #0007 }
.tracks { display: grid; grid-template-columns: repeat(4, minmax(0, 1fr)); gap: 0.6rem }
.speeds { display: grid; grid-template-columns: repeat(3, minmax(0, 1fr)); gap: 0.6rem }

button { width: 100%; padding-inline: 0; border: 1px solid #0009; background: #182020; color: #cdd6d1 }
button::before { content: ""; width: 0.55em; height: 0.55em; border-radius: 50%; background: #3b4646 }
button[aria-pressed="true"] { background: #efe5cc; color: var(--ink) }
button[aria-pressed="true"]::before { background: #e07b12; box-shadow: 0 0 5px #f0a030 }
