.proof { padding-top: 0.6rem; border-top: 1px solid #2a1f2430; }
.legacy { margin: 0.5rem 0 0; color: var(--gold-ink); font-weight: 700; text-align: center; }
