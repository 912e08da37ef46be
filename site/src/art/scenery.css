.shade { fill: #0d0a1240; }
.tint { fill: #ffffff1c; }
.glow { fill: #ffd08a3d; }
.line { fill: none; stroke: #ffffff24; stroke-width: 2.5; stroke-linecap: round; }

.walls { fill: none; stroke: #141019; stroke-width: 7; stroke-linecap: square; }
.doorways { stroke: #14101959; stroke-width: 7; }

.cloud { animation: drift 26s ease-in-out infinite alternate; }
.cloud.late { animation-duration: 41s; }

@keyframes drift { to { translate: 70px 0; } }
