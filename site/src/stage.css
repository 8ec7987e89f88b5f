.room {
  display: block;
  width: 100%;
  border-radius: 10px;
  cursor: crosshair;
  touch-action: none;
  user-select: none;
  -webkit-user-select: none;
}

.room.drawing { outline: 2px solid var(--brass) }

.bite { color: var(--mint) }
.supper-label { fill: var(--cream); font-size: 15px }
