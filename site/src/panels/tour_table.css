i { margin-left: 0.3rem }
.measured { color: var(--measured) }
.set-aside { color: var(--set-aside) }
.set-aside small { white-space: nowrap }
.pinned { color: var(--pinned) }
.long-way { display: block; color: var(--limit); white-space: nowrap }
