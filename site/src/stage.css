#house {
  display: block;
  width: min(100%, var(--house-width));
  margin-inline: auto;
  overflow: visible;
  user-select: none;
  -webkit-user-select: none;
}

.wallpaper { fill: var(--wall); }
[data-room=kitchen] { --wall: #54503a; }
[data-room=hall] { --wall: #3d4a63; }
[data-room=dining] { --wall: #33574f; }
[data-room=garden] { --wall: #36523f; }
[data-room=nursery] { --wall: #3c5c70; }
[data-room=landing] { --wall: #53415f; }
[data-room=bathroom] { --wall: #3b6265; }
[data-room=attic] { --wall: #4d4240; }
[data-room=garden] .wallpaper { fill-opacity: 0.55; }
[data-room=garden] .stripes { display: none; }

.boards { fill: #271c1f; }
[data-room=garden] .boards { fill: #1d2e22; }

.room-name {
  fill: #f3e6c8b8;
  font-size: 14px;
  letter-spacing: 0.1em;
  text-transform: uppercase;
}

.country { fill: #ffe9a8; }

.figure, .wreath { transition: translate 0.55s cubic-bezier(0.4, 0, 0.2, 1); }

.figure-name {
  fill: #f3e6c8;
  font-size: 15px;
  text-anchor: middle;
}

.figure-name.crowded { font-size: 11px; }

.figure { cursor: grab; outline: none; touch-action: none; }
.figure.dragged { cursor: grabbing; transition: none; }
.halo { fill: #fff; fill-opacity: 0; stroke: none; transition: fill-opacity 0.15s; }
.figure:hover .halo { fill-opacity: 0.12; }
.figure.held .halo { fill-opacity: 0.22; }
.figure.held .halo, .figure:focus-visible .halo { stroke: var(--cream); stroke-width: 2; }

.welcome { fill: #fff; fill-opacity: 0; stroke: none; }
.room.open { cursor: pointer; }
.room.open .welcome { stroke: #f3e6c855; stroke-width: 2; stroke-dasharray: 7 7; }
.room.open:is(:hover, .targeted) .welcome { fill-opacity: 0.12; stroke: var(--cream); }
