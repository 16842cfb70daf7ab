.pad {
  display: grid;
  grid-area: 1 / 2 / span 2;
  grid-template: ". north ." 1fr "west south east" 1fr / 2.75rem 2.75rem 2.75rem;
  gap: 3px;
}

button { min-height: 0; height: auto; padding: 0; border-radius: 9px }
button :global(svg) { rotate: var(--turn) }
.north { grid-area: north; --turn: 0deg }
.east { grid-area: east; --turn: 90deg }
.south { grid-area: south; --turn: 180deg }
.west { grid-area: west; --turn: 270deg }
