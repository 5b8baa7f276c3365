.splice { --gap: 0.6rem; min-height: 12.5rem; outline: none }
.choices { display: grid; gap: 0.4rem }
.choices button { justify-content: start }
