.obstruction { display: grid; grid-template-columns: 1fr 1fr 1fr auto; align-items: end; gap: 0.5rem }
