.hand { display: grid; grid-template-columns: 4.2rem 1fr auto; gap: 0.35rem 0.8rem; align-items: start; }
.hand > :global(.portrait) { grid-row: span 2; align-self: center; }

.particulars { display: flex; flex-wrap: wrap; align-items: baseline; gap: 0 0.8rem; }
h3 { margin: 0; font-size: 1.1rem; }

.facts { display: contents; list-style: none; color: var(--dim); font-size: 0.85rem; line-height: 1.3; }
.facts li { margin: 0; }
.mark b { color: var(--cream); }
.prospect b { color: var(--gold); }
.prospect.grim b { color: var(--grim); }

.orders { grid-column: 2 / -1; }
.orders, .rooms { display: flex; flex-wrap: wrap; align-items: center; gap: 0.3rem; }
.rooms { flex-basis: 100%; }
.rooms span, .orders p { margin: 0 0.3rem 0 0; color: var(--dim); font-size: 0.9rem; font-style: italic; }

@media (width < 36rem) {
  .hand { grid-template-columns: 3.2rem 1fr auto; }
  .hand > :global(.portrait) { grid-row: auto; }
  .orders { grid-column: 1 / -1; }
}
