.verdict { display: grid; grid-template-columns: repeat(auto-fit, minmax(min(20rem, 100%), 1fr)); gap: 1rem 2rem }
.verdict h2 { color: #a3321f; outline: none; scroll-margin-top: 12rem }
.passed h2 { color: #22703f }
.verdict h2 + p { margin: 0.6rem 0 0 }
.muted { margin: 0 0 0.3rem }

.remark { font-weight: 600; color: #a3321f }
.right .remark { color: #22703f }
.missing b { font-style: italic; font-weight: 400 }
