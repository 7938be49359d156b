.missed {
  flex: none;
  max-height: 7.5rem;
  overflow-y: auto;
  padding: 0.3rem 0.4rem 0.3rem 0.8rem;
  border-left: 3px solid var(--pinned);
  border-radius: 0.3rem;
  background: #271a2e;
}

.missed div { display: flex; align-items: center; gap: 0.5rem }
p { flex: 1; margin: 0.2rem 0; font-size: 0.82rem }
