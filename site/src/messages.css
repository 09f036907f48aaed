.message { display: flex; align-items: center; gap: 0.75rem; margin: 0 0 0.6rem; padding-block: 0.25rem; padding-inline-end: 0.35rem }
p { flex: auto; margin: 0 }
button { flex: none }
