.figures { display: grid; grid-template-columns: repeat(4, auto); gap: 0.75rem; margin: 0 }
dt { color: var(--muted-foreground); font-size: 0.78rem }
dd { margin: 0; font-size: 1.6rem; font-weight: 600; line-height: 1.2; font-variant-numeric: tabular-nums }
