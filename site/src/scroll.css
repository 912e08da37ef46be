.scroll { position: relative; padding: 0.7rem 0.9rem; animation: unfurl 0.5s ease-out; }
.pending { display: grid; gap: 0.3rem; outline-offset: 5px; }

.scroll .numeral {
  position: absolute;
  inset-block-start: -0.45rem;
  inset-inline-start: 0.9rem;
  width: 2rem;
  margin: 0;
  border: 1px solid var(--ink);
  border-radius: 2px;
  background: var(--parchment);
  font-weight: 700;
  line-height: 1;
  text-align: center;
}

.phrases {
  display: grid;
  grid-template-columns: auto minmax(6rem, 1fr);
  gap: 0.1rem 0.8rem;
  align-items: baseline;
  margin: 0 0 0.25rem;
}

.phrases dt { color: var(--ink); font-size: 1.16rem; font-style: italic; font-weight: 400; line-height: 1.25; }
.phrases dd { margin: 0; line-height: 1.2; }
.suspects { color: var(--faded-ink); font-size: 0.82rem; text-align: end; }

.glosses { grid-template-columns: 1fr 1.15fr; gap: 0.3rem 0.9rem; margin: 0; text-align: start; }
.glosses dt { font-size: 1rem; }
.glosses dd { padding-inline-start: 1.2rem; font-size: 0.92rem; }
.glosses dd::before { content: "✓" / ""; float: inline-start; margin-inline-start: -1.2rem; color: var(--gold-ink); }
.glosses small { display: block; color: var(--faded-ink); font-size: 0.8rem; }

.reading {
  --tone: var(--gold-ink);
  --wax: #f0bc2e;
  display: grid;
  grid-template-columns: 2rem 1fr;
  gap: 0.6rem;
  align-items: center;
  padding: 0.3rem 0.45rem;
  margin-inline: -0.45rem;
  border-radius: 5px;
  font-size: 0.9rem;
  line-height: 1.22;
  transition: background 0.3s;
}

.reading.grim { --tone: var(--grim-ink); --wax: var(--grim); }
.reading.favored { background: color-mix(in srgb, var(--wax) 24%, transparent); }
.reading.absent { --tone: var(--faded-ink); color: var(--faded-ink); font-style: italic; }
.reading p { margin: 0; }
.reading small { display: block; color: var(--faded-ink); font-size: 0.78rem; }
.reading strong { color: var(--tone); }

.steps {
  display: grid;
  place-items: center;
  height: 2rem;
  border: 2px solid var(--tone);
  border-radius: 50%;
  color: var(--tone);
  font-size: 1.15rem;
  font-weight: 700;
  font-variant-numeric: lining-nums;
}

.favored .steps { background: var(--wax); color: var(--ink); }
.absent .steps { border-style: dotted; font-style: normal; }

.stamp {
  margin: 0 0 0.35rem;
  color: var(--gold-ink);
  font-size: 0.75rem;
  font-weight: 700;
  letter-spacing: 0.18em;
  text-transform: uppercase;
}

.stamp.grim { color: var(--grim-ink); }

@keyframes unfurl { from { opacity: 0; translate: 0 -10px; } }
