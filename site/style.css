@import "stet/look";

@palette { color: #3b9eff; gray: cool }

:root {
  --font-size: 14px;
  --night: #070b16;
  --panel: #0d1322;
  --line: #222c44;
  --planned: #7cc7ff;
  --measured: #5fe0a8;
  --pinned: #ff8fd0;
  --unsampled: #f2b04d;
  --cloud: #c3cddf;
  --limit: #ff6b6b;
  --ground: #1b1a22;
}

body { background: var(--night) }
