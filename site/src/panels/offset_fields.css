.offset { display: flex; gap: 1rem }
label { display: flex; flex: 1 1 auto; align-items: center; gap: 0.5rem; min-width: 0 }
.input { flex: 1; width: 5rem; min-width: 0 }
input { width: 100%; min-width: 0 }
