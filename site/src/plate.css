.steam path { fill: none; stroke: #fff; stroke-width: 7; stroke-linecap: round; animation: rise 2.4s ease-in-out infinite }
.steam path:nth-child(2) { animation-delay: -0.8s }
.steam path:nth-child(3) { animation-delay: -1.6s }

@keyframes rise {
  0% { opacity: 0; translate: 0 16px }
  50% { opacity: 0.8 }
  100% { opacity: 0; translate: 0 -14px }
}

@media (prefers-reduced-motion: reduce) {
  .steam path { animation: none; opacity: 0.5 }
}
