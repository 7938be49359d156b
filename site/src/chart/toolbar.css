.toolbar { display: flex; flex-wrap: wrap; align-items: center; gap: 0.5rem; padding-top: 0.5rem }
input { width: 7rem }

/* A round chart leaves its corners free. */
@media (width >= 76rem) {
  .toolbar {
    position: absolute;
    z-index: 1;
    flex-direction: column;
    align-items: start;
    pointer-events: none;
  }

  .toolbar > :not(small) { pointer-events: auto }
}
