label { gap: 0.2rem; min-width: 0; font-size: 0.8rem }
input { width: 100%; min-width: 0 }
.unit { white-space: nowrap }
