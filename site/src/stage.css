.room {
  display: block;
  width: 100%;
  border-radius: 10px;
  cursor: crosshair;
  touch-action: none;
  user-select: none;
  -webkit-user-select: none;
}

.room.drawing { outline: 2px solid var(--brass) }

.room.ahead { outline: 3px dashed var(--chill) }
.aura { fill: #8fd0ff66; stroke: var(--chill); stroke-width: 4; stroke-dasharray: 8 5 }
.time-stamp rect { fill: var(--chill) }
.time-stamp text { fill: var(--night); font-size: 21px }
.time-stamp .amount { font-size: 27px; font-weight: 700 }

.bite { color: var(--mint) }
.supper-label { fill: var(--cream); stroke: #4a2f26; stroke-width: 4; stroke-linejoin: round; paint-order: stroke; font-size: 15px }

.suggestion { fill: none; stroke: #fff9; stroke-width: 5; stroke-linecap: round; stroke-dasharray: 0 14; animation: march 0.7s linear infinite }
.beacon { fill: none; stroke: #fff; stroke-width: 3; animation: ripple 1.5s ease-out infinite }
.you { fill: #fff; font-size: 24px; font-style: italic; font-weight: 700 }

@keyframes march { to { stroke-dashoffset: -14 } }
@keyframes ripple { to { scale: 1.8; opacity: 0 } }

@media (prefers-reduced-motion: reduce) {
  .suggestion, .beacon { animation: none }
}
