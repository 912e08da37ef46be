.note { margin: 0; padding: 0.55rem 0.9rem; border: 1px solid var(--edge); border-radius: 6px; color: var(--dim); font-size: 0.92rem; line-height: 1.3; }
h3, summary { margin: 0; padding: 0; color: var(--cream); font-size: 0.78rem; font-weight: 400; letter-spacing: 0.16em; text-transform: uppercase; }

ul { display: grid; gap: 0.35rem; margin: 0.4rem 0 0; padding: 0; list-style: none; }
li { margin: 0; }
.bestowals { gap: 0.1rem; }

b { color: var(--cream); }
.grim { color: var(--grim); }
.gold, .bestowals b { color: var(--gold); font-weight: 400; }
.gold { font-weight: 700; }
