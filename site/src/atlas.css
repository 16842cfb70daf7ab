section { margin-top: 0.7rem }
.total { margin: 0; color: var(--gold) }
h3 { margin: 0 0 0.3rem; font-size: 1.15rem; font-weight: 500 }
.stops { display: grid; grid-template-columns: repeat(5, minmax(0, 1fr)); gap: 0.3rem; margin-inline: -0.4rem }

.stop {
  display: grid;
  align-content: start;
  gap: 0.25rem;
  padding: 0.4rem 0.4rem 0.55rem;
  border-radius: 14px;
  color: inherit;
  text-decoration: none;
}

.stop:hover { background: #ffffff14 }
.stop[aria-current] { background: #ffd16624; box-shadow: inset 0 0 0 1.5px var(--gold) }
.name { font-size: 0.9rem; line-height: 1.25 }
.marks { display: flex; align-items: center; justify-content: space-between; min-height: 1.25rem }

@media (width < 48rem) {
  .stops { grid-template-columns: repeat(auto-fill, minmax(8.5rem, 1fr)) }
}
