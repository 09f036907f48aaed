.flags { display: grid; grid-template-columns: repeat(auto-fit, minmax(28%, 1fr)); gap: 0.35rem; margin: 0; padding: 0; list-style: none }
li { margin: 0; border: 1.5px dashed var(--stone-text); border-radius: 8px; font-size: 0.875rem }
.spare, .planted button { display: flex; align-items: center; justify-content: center; gap: 0.3rem; padding: 0.25rem 0.4rem }
.spare { color: var(--stone-text) }
.planted { border: 1.5px solid var(--stone); background: var(--stone) }
.planted button { width: 100%; color: white; font-weight: 600 }

/* There's always room for both lines, so that the buttons below don't move as a flag is planted. */
.fits { display: grid; align-content: center; min-height: 2lh; margin-block: -0.2rem; font-size: 0.875rem; line-height: 1.25rem }
.fit { display: flex; align-items: center; gap: 0.3rem; margin: 0; color: var(--stone-text); font-weight: 600 }
