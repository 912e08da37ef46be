@import "stet/look";

@palette { color: #e9b949; gray: warm }

:root {
  --font-sans: "Iowan Old Style", "Palatino Linotype", Palatino, "Book Antiqua", Georgia, "Liberation Serif", serif;
  --font-heading: var(--font-sans);
  --font-size: 16px;
  --radius: 6px;

  --night: #17121f;
  --panel: #231c2e;
  --edge: #453a56;
  --cream: #f3e6c8;
  --dim: #b7a9bd;
  --parchment: #f4e9cf;
  --ink: #2a1f24;
  --faded-ink: #6a5649;
  --grim: #ff6b62;
  --grim-ink: #a3222b;
  --gold: #ffd45e;
  --gold-ink: #7a5500;
}

/* The look's grays are warm, so its surfaces are brought into line with the night. */
.game { --popover: #2f2640; --card: var(--panel); --muted: #40355a; --accent: #40355a; --border: var(--edge); }

body { background: var(--night); }

.parchment {
  border-radius: 4px;
  background: var(--parchment);
  box-shadow: inset 0 0 2.2rem #b4863a38;
  color: var(--ink);
}

/* Figures are drawn in the house, the tray and the chronicle, so their styles are shared. */
.sprite { stroke: #1a1320; stroke-width: 1.8; stroke-linejoin: round; stroke-linecap: round; }
.sprite .dot { fill: #1a1320; stroke: none; }
.sprite .tag { fill: #1a1320; stroke: none; font-size: 10px; font-weight: 700; text-anchor: middle; }
.portrait { width: 100%; height: auto; border-radius: 10px; background: #453a5e; }
.hovering { animation: hover 2.4s ease-in-out infinite alternate; }
.hat { animation: don 0.5s cubic-bezier(0.3, 1.5, 0.6, 1); }

@keyframes hover { to { translate: 0 -5px; } }
@keyframes don { from { translate: 0 -30px; opacity: 0; } }

@media (prefers-reduced-motion: reduce) {
  * { animation: none !important; transition: none !important; }
}

/* A dialog is a leaf of parchment, which brings its own padding. */
dialog:not(.confirm) { width: min(36rem, 100vw - 1rem); max-width: none; max-height: calc(100dvh - 1.5rem); padding: 0; border: 0; }
dialog.wide { width: min(50rem, 100vw - 1rem); }
dialog::backdrop { background: #0c0812b8; }
:root:has(:modal) { overflow: hidden; }

button:not(.primary, .danger, .ghost, .plain) { background: #40355a; color: var(--cream); }
button:not(.primary, .danger, .plain):enabled:hover { background: #54477a; }
