.next {
  display: grid;
  gap: 0.6rem;
  padding: 0.8rem 1rem;
  border: 1px solid var(--line);
  border-radius: 0.75rem;
  background: linear-gradient(135deg, #14234a, #0f172b);
}

h2 { margin: 0; font-size: 1.35rem; overflow-wrap: anywhere }
h2 small { margin-left: 0.4rem; color: var(--planned); font-size: 0.8rem; font-weight: 500 }
p { margin: 0; color: #c9d4ee; font-variant-numeric: tabular-nums }
strong { color: var(--limit) }
.origin { color: var(--muted-foreground) }

.caution {
  padding: 0.4rem 0.6rem;
  border-inline-start: 3px solid var(--limit);
  border-radius: 0.25rem;
  background: color-mix(in srgb, var(--limit) 18%, transparent);
  color: #ffe3e3;
  font-weight: 600;
  overflow-wrap: anywhere;
}
