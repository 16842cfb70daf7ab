.stars { display: inline-flex; gap: 0.1em; vertical-align: middle }
.stars span { display: flex; color: #ffffff48 }
.stars :global(svg) { width: 1em; height: 1em }
.stars .lit { color: var(--gold); animation: light-up 0.45s backwards }
.lit :global(svg) { fill: currentColor }
.stars .lit:nth-child(2) { animation-delay: 0.15s }
.stars .lit:nth-child(3) { animation-delay: 0.3s }

@keyframes light-up {
  from { scale: 0; rotate: -70deg }
  70% { scale: 1.3 }
}

@media (prefers-reduced-motion: reduce) {
  .stars .lit { animation: none }
}
