header { display: flex; align-items: center; gap: 0 0.25rem; padding: 0.6rem 1.25rem 0 }
h1 { margin: 0 0.5rem 0 0.25rem; font-size: 1.25rem; white-space: nowrap }
header p { flex: 1; margin: 0 }

@media (width < 76rem) {
  header { flex-wrap: wrap; padding-inline: 0.75rem }
  h1 { flex: 1 }
  header p { flex-basis: 100%; order: 1; font-size: 0.8rem }
}
