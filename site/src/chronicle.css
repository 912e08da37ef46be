.book { display: grid; gap: 1.6rem; padding: 2rem clamp(1rem, 5vw, 3rem); border-radius: 0; outline: none; font-size: 1.08rem; line-height: 1.4; }
.book p { margin: 0; }

h2 { margin: 0; font-size: 2rem; font-style: italic; font-weight: 400; line-height: 1.15; text-align: center; }
h3 { margin: 0; font-size: 1.4rem; font-weight: 400; text-align: center; }
h3 small { display: block; color: var(--grim-ink); font-size: 0.8rem; letter-spacing: 0.25em; text-transform: uppercase; }

section { display: grid; gap: 0.9rem; padding-top: 1.4rem; border-top: 3px double #2a1f2440; }

.stewardship::first-letter { initial-letter: 2; margin-inline-end: 0.3rem; color: var(--grim-ink); }

.passage { display: grid; grid-template-columns: 14rem 1fr; gap: 1.1rem; align-items: start; }

details { margin-top: 0.3rem; padding: 0; border: 0; background: none; }
summary { padding: 0; color: var(--gold-ink); font-size: 0.9rem; font-weight: 400; }
details > :global(dl) { margin-top: 0.6rem; }

.return { justify-self: end; color: var(--faded-ink); font-size: 0.9rem; text-decoration: underline; }
.blank, .epilogue { font-style: italic; text-align: center; text-wrap: balance; }
.epilogue { padding-top: 1.4rem; border-top: 3px double #2a1f2440; font-size: 1.25rem; }

footer {
  position: sticky;
  bottom: 0;
  display: flex;
  align-items: center;
  justify-content: end;
  gap: 0.5rem;
  margin: 0;
  padding: 0.7rem;
  background: var(--panel);
}

@media (width < 36rem) {
  .passage { grid-template-columns: 1fr; gap: 0.6rem; }
}
