.masthead { display: flex; flex-wrap: wrap; align-items: center; gap: 0.2rem 1.75rem; min-height: 3.4rem; }
h1 { margin: 0; color: var(--gold); font-size: 1.7rem; font-style: italic; font-weight: 400; }

nav { display: flex; align-items: center; gap: 0.2rem; }
.week { margin-inline-end: 0.5rem; color: var(--dim); font-style: italic; white-space: nowrap; }
.tools { display: flex; gap: 0.1rem; margin-inline-start: auto; }

.day {
  padding: 0.3rem 0.55rem;
  border: 1px solid transparent;
  border-radius: 1rem;
  color: #8a7d96;
  font-size: 0.78rem;
  letter-spacing: 0.1em;
  opacity: 1;
  text-transform: uppercase;
}

.day.past { background: #ffd45e1f; color: var(--gold); }
.day[aria-current] { border-color: var(--gold); color: var(--cream); }
.day:enabled:hover { background: #ffd45e38; }

@media (width < 56rem) {
  .masthead { column-gap: 0; padding-block: 0.4rem 0.6rem; }
  h1 { font-size: 1.35rem; }
  nav { order: 1; flex-basis: 100%; justify-content: space-between; gap: 0; }
  .week { width: min-content; margin-inline-end: 0.2rem; font-size: 0.8rem; line-height: 1; white-space: normal; }
  .day { padding-inline: 0.35rem; letter-spacing: 0.04em; }
}
