.canteen { display: grid; justify-items: center; gap: 0.45rem }
.canteen.low { --water: #ffb08a }
p { margin: 0; white-space: nowrap; line-height: 1 }
strong { font: 700 2.1rem/1 var(--font-heading); color: var(--water) }

.drops {
  --row: var(--wide-row);
  --drop: 13px;
  display: grid;
  grid-template-columns: repeat(var(--row), minmax(0, var(--drop)));
  gap: 6px;
  max-width: 45vw;
  padding-inline: 3px;
}

.drop {
  aspect-ratio: 1;
  border-radius: 0 50% 50%;
  rotate: 45deg;
  scale: 0.7;
  background: #ffffff38;
  transition: scale 0.3s, background 0.3s;
}

.drop.full { scale: 1; background: var(--water) }

@media (width < 56rem) {
  .drops { --drop: 8px; gap: 3px }
  strong { font-size: 1.5rem }
}

@media (width < 40rem) {
  .canteen { display: flex; min-width: 0; align-items: center; gap: 0.6rem; padding: 0.35rem 0.8rem; border-radius: 1.1rem; background: var(--panel) }
  .drops { --row: var(--narrow-row); max-width: none }
}
