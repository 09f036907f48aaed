.card.counsel { gap: 0; padding-block: 0.6rem }
.asking { display: flex; align-items: center; gap: 0.7rem }
.asking button { flex: none }
.saying { margin: 0.5rem 0 0; font: italic 1.08rem/1.3 var(--font-heading) }
.key { margin: 0.2rem 0 0 }
