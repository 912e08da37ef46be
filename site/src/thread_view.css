.thread, .onlookers { --yarn: var(--gold); --thickness: 2px; pointer-events: none; }
.thread.grim, .onlookers.grim { --yarn: var(--grim); }
.thread.favored { --thickness: 4px; }

.strand path {
  fill: none;
  stroke-linecap: round;
  stroke-linejoin: round;
  stroke-dasharray: 1;
  animation: spin 0.6s ease-out;
}

.yarn { stroke: var(--yarn); stroke-width: var(--thickness); }
.casing { stroke: #14101990; stroke-width: calc(var(--thickness) + 3px); }

.pin { fill: var(--yarn); stroke: #141019; stroke-width: 2; }
.witness .pin { fill: #141019; stroke: var(--yarn); stroke-width: 2.5; }

.knot, .thread .numeral { transition: translate 0.5s; }
.knot text { fill: var(--yarn); font-size: 22px; font-weight: 700; text-anchor: middle; font-variant-numeric: lining-nums; }
.wax { fill: #141019; stroke: var(--yarn); stroke-width: 2.5; }
.favored .wax { fill: var(--yarn); stroke: #141019; }
.favored .knot text { fill: #141019; }

/* A scrap of the prophecy's parchment, so that its numeral looks nothing like the count. */
.numeral rect { fill: var(--parchment); stroke: var(--ink); }
.numeral text { fill: var(--ink); font-size: 15px; font-weight: 700; text-anchor: middle; }

.pulse { fill: var(--yarn); opacity: 0; }
.favored .pulse { animation: pulse 1.8s ease-out infinite; }

.omen path { fill: var(--yarn); stroke: #141019; stroke-width: 1.5; }
.omen circle { fill: #141019; }

.onlooker { stroke: #141019; stroke-width: 1.8; transition: translate 0.55s cubic-bezier(0.4, 0, 0.2, 1); animation: notice 0.3s 0.3s backwards; }
.onlooker rect { fill: var(--yarn); }
.onlooker circle { fill: #fff; }
.onlooker path { fill: none; }

@keyframes notice { from { opacity: 0; } }
@keyframes spin { from { stroke-dashoffset: 1; } }
@keyframes pulse { from { opacity: 0.6; } to { scale: 1.9; opacity: 0; } }
