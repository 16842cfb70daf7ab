.lead { margin: 0; color: #e3c9b4 }
.easel { display: grid; grid-template-columns: 9rem minmax(0, 1fr); gap: 0.8rem; margin-top: 0.5rem }
.pieces { display: grid; gap: 0.35rem }
.pieces button { height: auto; min-height: 2.4rem; padding-inline: 0.3rem }
.pieces button[aria-pressed="true"] { color: var(--gold); background: #ffd16624; box-shadow: inset 0 0 0 1.5px var(--gold) }
.outcome { display: flex; flex-wrap: wrap; align-items: center; justify-content: end; gap: 0.5rem; margin-top: 0.8rem }
.outcome > :is(a, button) { min-height: 2.75rem }
.finding { flex: 1 1 16rem; min-height: 2lh; margin: 0; align-content: center }

/* The name sits inside the field, which then fits beside the buttons on a phone. */
.sips { position: relative }
.sips span { position: absolute; inset: 0.25rem auto auto 0.7rem; font-size: 0.7rem; color: #e3c9b4; pointer-events: none }
.sips select { height: 2.75rem; padding: 1rem 1.9rem 0 0.65rem; border-color: #ffffff30; background-color: #3b2c37; color: var(--cream); font-size: 1rem }

@media (width < 40rem) {
  .easel { grid-template-columns: minmax(0, 1fr) }
  .pieces { grid-template-columns: repeat(auto-fill, minmax(6rem, 1fr)) }
  .finding { flex-basis: 100% }
  .sips { margin-inline-end: auto }
}
