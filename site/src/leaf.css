.leaf { display: grid; gap: 0.7rem; padding: 1.1rem 1.5rem 0; outline: none; }
.leaf > :global(.tableau) { max-width: min(100%, 44dvh); justify-self: center; }

h2 { margin: 0; color: var(--gold-ink); font-size: 1.5rem; font-style: italic; font-weight: 400; text-align: center; }
.grim h2 { color: var(--grim-ink); }

.account { margin: 0; font-size: 1.08rem; line-height: 1.35; text-align: center; text-wrap: balance; }

footer {
  position: sticky;
  bottom: 0;
  display: flex;
  flex-wrap: wrap;
  justify-content: center;
  gap: 0.5rem;
  margin: 0 -1.5rem;
  padding: 0.7rem;
  background: var(--panel);
}
