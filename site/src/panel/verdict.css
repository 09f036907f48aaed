h2 { outline: none }
.effort { font-size: 0.875rem }
.sources { display: grid; gap: 0.15rem; margin: 0; padding: 0; list-style: none }
li { display: grid; grid-template-columns: 4rem 1fr auto; align-items: center; margin: 0 }
.link { justify-self: start; color: var(--stone-text); font-weight: 700 }
.fit { margin: 0; color: var(--stone-text); font-size: 0.875rem; font-weight: 600 }
.fit + .fit { margin-top: -0.5rem }
