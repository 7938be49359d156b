@import "stet/look";

@palette { color: #3b9eff; gray: cool }

:root {
  --font-size: 14px;
  --night: #070b16;
  --panel: #0d1322;
  --line: #222c44;
  --planned: #7cc7ff;
  --measured: #5fe0a8;
  --pinned: #ff8fd0;
  --unsampled: #f2b04d;
  --cloud: #c3cddf;
  --cable: #a596ff;
  --limit: #ff6b6b;
  --suspect: #ffe14d;
  --set-aside: #9aa3b8;
  --ground: #1b1a22;
}

.dark {
  --background: var(--panel);
  --card: var(--panel);
  --popover: #141c31;
  --secondary: #1d2741;
  --muted: #1d2741;
  --accent: #273454;
  --border: var(--line);
}

body { background: var(--night) }

/* A table takes the height that the side panel has left, and scrolls inside it. */
.fills-panel { flex: 1 1 0; min-height: 14rem; --row-background: var(--panel) }
.fills-panel :is(th, td) { height: auto; padding: 0.35rem 0.5rem }
:is(.record, .star-list) :is(th, td) { padding-inline: 0.3rem }
.record td:has(.choices), .star-list td:first-child { white-space: normal; overflow-wrap: anywhere }
.star-list table { min-width: 21rem }
.star-list th button { gap: 0 }

@media (width < 60rem) {
  .fills-panel { flex: none; max-height: 70dvh }
}
