.far { fill: var(--far) }
.near { fill: var(--near) }
.ground { fill: var(--ground) }
.pale { fill: var(--pale) }
.lit { fill: #e8883a; opacity: 0.55 }
.tufts { stroke: var(--near); stroke-width: 2 }
.ripples { stroke: var(--pale) }
.falling { stroke: var(--far); stroke-dasharray: 40 24 }
.star { fill: #f7edd5; stroke: none }

@media (prefers-reduced-motion: no-preference) {
  .star { animation: twinkle 3.4s ease-in-out infinite alternate }
  .falling { animation: fall 1.2s linear infinite }
}

@keyframes twinkle { to { opacity: 0.15 } }
@keyframes fall { to { stroke-dashoffset: -64 } }
