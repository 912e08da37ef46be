.tray { container-type: inline-size; border: 1px solid var(--edge); border-top: 0; border-radius: 0 0 10px 10px; background: var(--panel); }

.ticker {
  margin: 0;
  padding: 0.3rem 0.8rem;
  background: #141019;
  color: var(--dim);
  font-style: italic;
  text-align: center;
}

.answer { color: var(--gold); }
.answer.grim { color: var(--grim); }
.forecast { color: var(--cream); }

.middle { display: grid; align-content: center; gap: 0.5rem; min-height: 7.6rem; padding: 0.4rem 0.8rem; outline: none; }
.middle p { margin: 0; }

.guidance { max-width: 42rem; justify-self: center; font-size: 1.05rem; line-height: 1.3; text-align: center; text-wrap: balance; }

.honor { display: flex; flex-wrap: wrap; align-items: center; justify-content: center; gap: 0.3rem; color: var(--gold); }

.cast { display: none; flex-wrap: wrap; justify-content: center; gap: 0.3rem; }
.cast button { width: 3rem; height: 3rem; padding: 0; }

.evening { display: grid; justify-items: center; gap: 0.6rem; font-size: 1.1rem; text-align: center; }
.onward { display: flex; flex-wrap: wrap; justify-content: center; gap: 0.5rem; }

.controls { display: flex; flex-wrap: wrap; align-items: center; gap: 0.4rem; padding: 0.4rem 0.8rem; border-top: 1px solid var(--edge); }
.errands { display: flex; flex: 1; align-items: center; gap: 0.5rem; margin: 0; white-space: nowrap; }
.bells { display: flex; gap: 0.1rem; color: var(--gold); }
.bells :global(svg) { fill: currentColor; }
.rung { color: var(--edge); }

@media (width < 56rem) {
  .cast { display: flex; }
}

@container (width < 46rem) {
  .errands { flex-basis: 100%; justify-content: center; }
  .controls :global(button) { flex: auto; }
}

@container (width < 33rem) {
  .ticker { min-height: 3.3rem; align-content: center; line-height: 1.25; }
  .controls :global(button) { flex-basis: 40%; }
}
