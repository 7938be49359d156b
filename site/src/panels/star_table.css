.measured { color: var(--measured) }
[aria-pressed="true"] { background: var(--pinned); color: var(--night) }
.choices { display: flex; flex-wrap: wrap; align-items: center }
.choices > :last-child { margin-inline-start: auto }
.choices button:not(.icon) { padding-inline: 0.3rem; font-size: 0.8rem }
