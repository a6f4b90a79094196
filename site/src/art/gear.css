.stuck { opacity: 0.6; stroke-dasharray: 4 6; translate: 0 -14px; }

@media (prefers-reduced-motion: no-preference) {
  .stuck { animation: hover 1.4s ease-in-out 4; }
}

@keyframes hover { 50% { translate: 0 -22px; } }
