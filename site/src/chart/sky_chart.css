svg { display: block; width: 100cqmin; user-select: none }
