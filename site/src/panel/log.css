.log {
  --row-background: var(--card);
  margin: 0;
  padding: 0 0.5rem 0.4rem;
  border: 1px solid var(--border);
  border-radius: 10px;
  background: var(--card);
  font-size: 0.875rem;
}
.log :global(:is(td, th)) { height: auto; padding: 0.2rem 0.5rem; white-space: nowrap }
strong { color: var(--stone-text) }
.absent strong { color: var(--muted-foreground); font-weight: 400 }
