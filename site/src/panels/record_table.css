.set-aside { color: var(--set-aside) }
.choices { display: flex; flex-wrap: wrap; gap: 0 0.7rem }
.choices button { min-height: 1.6rem; font-size: 0.78rem; white-space: nowrap }
.badge { margin-inline: 0.2rem 0 }
