.canteen { display: grid; justify-items: center; gap: 0.45rem }
.canteen.low { --water: #ffb08a }
p { margin: 0; white-space: nowrap; line-height: 1 }
strong { font: 700 2.1rem/1 var(--font-heading); color: var(--water) }
.drops { display: flex; flex-wrap: wrap; gap: 6px; max-width: 45vw; padding-inline: 3px }

.drop {
  width: 13px;
  aspect-ratio: 1;
  border-radius: 0 50% 50%;
  rotate: 45deg;
  scale: 0.7;
  background: #ffffff38;
  transition: scale 0.3s, background 0.3s;
}

.drop.full { scale: 1; background: var(--water) }

@media (width < 56rem) {
  .drops { gap: 3px }
  .drop { width: 8px }
  strong { font-size: 1.5rem }
}

@media (width < 40rem) {
  .canteen { display: flex; align-items: center; gap: 0.6rem; padding: 0.35rem 0.8rem; border-radius: 1.1rem; background: var(--panel) }
  .drops { max-width: none }
}
