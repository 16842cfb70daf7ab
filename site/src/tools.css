.tools { grid-area: tools; display: flex; justify-content: end; gap: 0.4rem }
button { min-width: 2.6rem; min-height: 2.6rem; padding-inline: 0.7rem }

@media (width < 40rem) {
  .tools { gap: 0.2rem }
  button { min-width: 2.3rem; padding-inline: 0 }
}
