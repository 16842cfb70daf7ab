.pad {
  display: grid;
  grid-template: ". north ." 2.3rem "west south east" 2.3rem / 2.75rem 2.75rem 2.75rem;
  gap: 3px;
}

button { min-height: 0; height: auto; padding: 0; border-radius: 9px }
button :global(svg) { rotate: var(--turn) }
.north { grid-area: north; --turn: 0deg }
.east { grid-area: east; --turn: 90deg }
.south { grid-area: south; --turn: 180deg }
.west { grid-area: west; --turn: 270deg }

@media (width < 54rem), (height < 32rem) {
  .pad { grid-template-rows: 2.65rem 2.65rem }
}
