.masthead { display: flex; align-items: center; justify-content: space-between; gap: 0.4rem 1rem; min-height: 4.9rem; padding-block: 0.45rem }
hgroup { display: grid; gap: 0 }
h1 { font-size: 1.7rem; letter-spacing: -0.01em }
.goal { margin: 0; font-size: 0.95rem }
em, b { color: var(--stone-text) }
.tools { display: flex; flex: none; gap: 0.25rem }

@media (width < 56rem) {
  .masthead { flex-wrap: wrap; padding-block: 0.7rem }
  h1 { font-size: 1.45rem }
  .goal { font-size: 0.85rem }
  .tools { flex: auto; flex-wrap: wrap }
}
