section { display: grid; gap: 0.35rem; margin-bottom: 0.5rem }
h3 { margin: 0; color: var(--planned); font-size: 0.9rem }

.fields { display: grid; grid-template-columns: repeat(auto-fill, minmax(8.25rem, 1fr)); align-items: end; gap: 0.5rem }
label { gap: 0.2rem; min-width: 0; font-size: 0.8rem }
input { width: 100%; min-width: 0 }
