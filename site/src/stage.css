.room {
  display: block;
  width: 100%;
  border-radius: 10px;
  cursor: crosshair;
  touch-action: none;
  user-select: none;
  -webkit-user-select: none;
}

.room.drawing { outline: 2px solid var(--brass) }

.path { fill: none; stroke: #fff; stroke-width: 5; stroke-linecap: round; stroke-linejoin: round; stroke-dasharray: 0 11 }
.path-end { fill: none; stroke: #fff; stroke-width: 3 }

.bite { color: var(--mint) }
.supper-label { fill: var(--cream); font-size: 15px }
