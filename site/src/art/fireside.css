.glow { fill: #f08130; fill-opacity: 0.09 }
.smoke { fill: #ddd3cb; fill-opacity: 0.93 }
.spark { opacity: 0 }

@media (prefers-reduced-motion: no-preference) {
  .glow { animation: breathe 1.3s ease-in-out infinite alternate }
  .flames path { transform-origin: 50px 84px; animation: flicker 0.9s ease-in-out infinite alternate }
  .flames .flame { animation-duration: 0.62s }
  .flames .gold { animation-duration: 0.41s }
  .spark { animation: rise 2.3s ease-out infinite }
  .runaway { animation: burst-out 0.9s cubic-bezier(0.3, 1.3, 0.5, 1) backwards }
}

@keyframes breathe { to { opacity: 0.7 } }
@keyframes flicker { from { transform: skewX(3deg) } to { transform: skewX(-4deg) scaleY(0.88) } }
@keyframes rise { from { opacity: 1 } to { translate: 14px -70px } }
@keyframes burst-out { from { translate: 0 -50px; scale: 0.3; opacity: 0 } }
