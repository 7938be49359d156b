.measured { color: var(--measured) }
[aria-pressed="true"] { background: var(--pinned); color: var(--night) }
