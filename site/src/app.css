.app {
  display: grid;
  grid-template: auto minmax(0, 1fr) / minmax(0, 1fr) 30rem;
  height: 100dvh;
  min-height: 36rem;
  background: var(--night);
}

main { position: relative; display: flex; flex-direction: column; padding: 0 1.25rem 0.75rem }
.sky { position: relative; flex: 1; display: grid; place-items: center; container-type: size }
.sky:focus-visible { outline-offset: -2px }
.keys { position: absolute; top: 0.5rem; right: 0.5rem; width: 12rem; pointer-events: none }
.sky:not(:focus-visible) .keys { display: none }

aside {
  grid-area: 1 / 2 / 3;
  display: flex;
  flex-direction: column;
  gap: 0.9rem;
  padding: 1rem 1.25rem;
  border-left: 1px solid var(--line);
  background: var(--panel);
  overflow-y: auto;
}

.panel-tabs { flex: none; flex-wrap: wrap; gap: 0 }
.panel-tabs :global([role="tab"]) { padding-inline: 0.55rem }
.panel { flex: 1 0 auto; display: flex; flex-direction: column; gap: 0.6rem; margin: 0; padding: 0 }

@media (width < 60rem) {
  .app { display: block; height: auto }
  main, aside { padding-inline: 0.75rem }
  .sky { flex: none; height: min(100vw - 1.5rem, 85dvh) }
  aside { border-left: 0; border-top: 1px solid var(--line) }
}
