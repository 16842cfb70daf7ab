section { margin-top: 0.9rem }
h3 { margin: 0; font-size: 1.15rem; font-weight: 500; color: var(--gold) }
p { margin: 0; color: #e3c9b4 }
.example { --shape: 4 / 1; display: grid; grid-template-columns: 1fr auto 1fr; align-items: center; gap: 0.5rem; margin-top: 0.4rem }
.keys :global(dl) { display: grid; grid-template-columns: repeat(auto-fill, minmax(9rem, 1fr)); gap: 0 1.5rem; margin: 0.4rem 0 0 }

@media (width < 40rem) {
  .example { grid-template-columns: 1fr; gap: 0.2rem }
  .example :global(svg) { justify-self: center; rotate: 90deg }
}
