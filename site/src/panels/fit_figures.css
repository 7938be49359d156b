.fit { display: grid; gap: 0.4rem; font-variant-numeric: tabular-nums }
p, dl, dd { margin: 0 }
dl { display: grid; grid-template-columns: repeat(auto-fill, minmax(6rem, 1fr)); gap: 0.2rem 0.5rem }
dt { color: var(--muted-foreground); font-size: 0.78rem }
