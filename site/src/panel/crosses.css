.cross-buttons { display: grid; grid-template-columns: 1fr 1fr; gap: 0.5rem }
button { padding-inline: 0.4rem; color: var(--stone-text) }
[aria-pressed="true"] { background: var(--stone); color: white }
