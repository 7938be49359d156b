ul {
  display: flex;
  flex-wrap: wrap;
  gap: 0.15rem 0.9rem;
  margin: 0.3rem 0;
  padding: 0;
  color: var(--muted-foreground);
  font-size: 0.78rem;
  pointer-events: none;
}

li { display: flex; align-items: center; gap: 0.45rem; margin: 0 }
li::before { content: ""; box-sizing: border-box; width: 0.8rem; height: 0.8rem; border-radius: 50% }

.key-planned::before { border: 1.5px solid var(--planned) }
.key-pinned::before { background: var(--pinned) }
.key-measured::before { background: var(--measured) }
.key-suspect::before { border: 2px solid var(--suspect) }
.key-set-aside::before { border: 1.5px dashed var(--set-aside) }
.key-blocked::before { border: 1px solid #4b4756; border-radius: 2px; background: var(--ground) }

.key-unsampled::before {
  border-radius: 2px;
  background: repeating-linear-gradient(-45deg, var(--unsampled) 0 1px, #3a3329 1px 4px);
}

.key-cable::before {
  height: 4px;
  border-radius: 2px;
  background: linear-gradient(90deg, var(--cable) 65%, var(--limit) 65%);
}

@media (width >= 76rem) {
  ul { position: absolute; bottom: 7.5rem; flex-direction: column }
}
