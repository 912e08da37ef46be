.game {
  /* The house is as wide as it can be while the tray below it still fits in the window. In a short
     window the tray keeps its width, and the house gets more sky on either side. */
  --house-width: clamp(32rem, (100dvh - 17.5rem) * 1000 / 620, 70rem);
  --board-width: max(49rem, var(--house-width));
  max-width: calc(var(--board-width) + 31rem);
  min-height: 100dvh;
  margin-inline: auto;
  padding-inline: 1.25rem;
  background: var(--night);
  color: var(--cream);
}

main {
  display: grid;
  grid-template: "board dateline" auto "board scrolls" 1fr / minmax(0, var(--board-width)) minmax(min(27rem, 38vw), 1fr);
  gap: 0.6rem 1.25rem;
  align-items: start;
}

/* The board sticks by its foot, so one that's taller than the window scrolls until the whole tray is
   in. A shorter one is stretched, which keeps the house at the top. */
.board { grid-area: board; align-self: end; position: sticky; bottom: 0; min-height: min(100%, 100dvh - 0.5rem); }
.dateline { grid-area: dateline; }
.scrolls { grid-area: scrolls; display: grid; gap: 0.6rem; padding-bottom: 0.75rem; }

.dateline h2 { margin: 0 0 0.2rem; font-size: 1.25rem; font-weight: 400; line-height: 1.2; }
.dateline h2 span { color: var(--gold); }
.dateline p { margin: 0; color: var(--dim); font-size: 0.95rem; line-height: 1.3; }

/* On a phone the scrolls are below the fold, so the prophecies' words are repeated above the house. */
.recitals { display: none; gap: 0.25rem; margin-top: 0.5rem; padding: 0.5rem 0.7rem; font-size: 1.05rem; font-style: italic; line-height: 1.2; }
.recital { display: flex; align-items: baseline; gap: 0.5rem; }
.numeral { flex: 0 0 2rem; border: 1px solid var(--ink); border-radius: 2px; font-style: normal; font-weight: 700; line-height: 1; text-align: center; }
.done { color: var(--faded-ink); text-decoration: line-through; }

.scene {
  overflow: hidden;
  border-radius: 10px 10px 0 0;
  /* The sky stops short, or a line of it shows below a house that sticks between two pixels. */
  background: linear-gradient(#2b2347, #6b4a72 38%, #d98f7c 66% 99%, transparent 99%);
}

@media (width < 56rem) {
  .game { --house-width: 100%; max-width: none; padding-inline: 0.5rem; }
  main { grid-template: "dateline" "board" "scrolls" / minmax(0, 1fr); }
  .board { position: static; }
  .recitals { display: grid; }
}
