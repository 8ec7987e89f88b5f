.remark {
  fill: currentColor;
  stroke: var(--night);
  stroke-width: 5;
  stroke-linejoin: round;
  paint-order: stroke;
  font-size: 20px;
  font-style: italic;
  font-weight: 700;
  animation: drift 1.8s ease-out forwards;
}

.asking, .declining { color: var(--cream) }
.thanks { color: var(--mint) }
.loss { color: var(--alarm) }
.relief { color: var(--rose) }

@keyframes drift {
  75% { opacity: 1 }
  100% { opacity: 0; translate: 0 -22px }
}

@media (prefers-reduced-motion: reduce) {
  .remark { animation: none }
}
