.labeling { display: grid; grid-template-columns: minmax(0, 1fr); gap: 1.6rem }
section { outline: none }

form { display: grid; gap: 0.7rem }
fieldset { display: flex; flex-flow: row wrap; gap: 0.4rem 1.2rem; margin: 0; padding: 0; border: 0 }
legend { margin-bottom: 0.3rem; padding: 0; font-weight: 700 }
