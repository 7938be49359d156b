i { margin-left: 0.3rem }
.measured { color: var(--measured) }
.pinned { color: var(--pinned) }
.long-way { display: block; color: var(--limit); white-space: nowrap }
