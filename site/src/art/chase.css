.sun { fill: #fff3cf }
.wind { opacity: 0.5 }
.river { fill: #86b6d3 }
.dashing, .wriggling { translate: 240px -12px }
:is(.dashing, .wriggling):is([data-shape="falcon"], [data-shape="fly"]) { translate: 240px -110px }
.dragging .wriggling { translate: 384px 22px }

@media (prefers-reduced-motion: no-preference) {
  .playing .sun { animation: sunrise 3s ease-out }
  .playing .cage { animation: spring 2.6s }
  .playing .hauled { animation: haul 2.6s }
  .playing .trapped { animation: be-trapped 2.6s }
  .playing .dashing { animation: dash 2.6s }
  .playing .wriggling { animation: wriggle 2.6s }
  .playing .wind { animation: gust 2.6s }
}

@keyframes sunrise { from { translate: 0 90px } }
@keyframes gust { 0%, 85% { opacity: 0 } }

@keyframes haul {
  0% { translate: 150px 0 }
  50% { translate: 0 0 }
}

@keyframes spring {
  0%, 42% { translate: 0 -96px; animation-timing-function: ease-in }
  50% { translate: 0 0; rotate: 0deg }
  58%, 74% { rotate: -2deg }
  66% { rotate: 2deg }
  82% { rotate: 0deg }
}

@keyframes be-trapped {
  0% { translate: -220px 0; scale: 0.4; opacity: 0 }
  12% { translate: -160px 0; scale: 1; opacity: 1 }
  40%, 50% { translate: 0 0 }
  58%, 74%, 90% { translate: -14px 0 }
  66%, 82% { translate: 14px 0 }
}

@keyframes wriggle {
  0% { translate: -220px 0; scale: 0.4; opacity: 0 }
  12% { translate: -160px 0; scale: 1; opacity: 1 }
  40%, 50% { translate: 0 0 }
  58%, 74% { translate: -14px 0; scale: 1 }
  66% { translate: 14px 0 }
  84% { translate: 90px 0; scale: 1.1 0.6 }
}

@keyframes dash {
  0% { translate: -220px 0; scale: 0.4; opacity: 0 }
  12% { translate: -160px 0; scale: 1; opacity: 1 }
  32%, 38% { translate: -20px 0 }
  54% { translate: 190px -10px }
}
