/* The panel keeps one height whatever it says, so that the desert above it holds still. */
.panel {
  display: flex;
  align-items: center;
  gap: 0.5rem 1.25rem;
  justify-self: center;
  width: min(100% - 1rem, 68rem);
  min-height: 6.25rem;
  margin: 0 0 1rem;
  padding: 0.6rem 1.4rem;
  border-radius: 20px;
  background: var(--panel);
  box-shadow: 0 8px 30px #2a102850;
}

.words { flex: 1; display: grid; align-content: center; gap: 0.2rem }
p, h2 { margin: 0; line-height: 1.3 }
p { color: #e3c9b4 }
h2 { display: flex; align-items: center; gap: 0.7rem; font-size: 1.5rem }
.note { font: 1.2rem/1.2 var(--font-heading); color: var(--cream) }
.hint, .tally, .position { color: var(--gold) }

/* The second column is the pad's. It stays when the pad goes, so that Undo and Redo hold still. */
.buttons { display: grid; grid-template-columns: 18rem calc(8.25rem + 6px); grid-auto-rows: 2.3rem; gap: 3px 0.6rem }
.line { display: flex; gap: 3px }
.short { grid-column: 1 }
.long { grid-column: span 2 }
.line > * { flex: auto; min-height: 0; height: auto; border-radius: 9px; white-space: nowrap }

@media (width < 54rem), (height < 32rem) {
  .panel { flex-wrap: wrap; justify-content: space-between; gap: 0.4rem; margin-bottom: 0.5rem; padding: 0.6rem 0.8rem }
  .words { flex-basis: 100%; min-height: 5.75rem }
  .note { font-size: 1.05rem }
  .buttons { flex: 1; grid-template-columns: 1fr calc(8.25rem + 6px); grid-auto-rows: 2.65rem; gap: 3px }
  .line > * { flex-direction: column; gap: 0.15rem; padding: 0 0.2rem; font-size: 0.8rem; line-height: 1 }
  .line :global(svg) { order: -1 }
}

@media (height < 32rem) and (width >= 40rem) {
  .panel { align-self: center; margin-block: 0.5rem }
}
