.board { position: relative; align-self: start }
.cells { position: absolute; display: grid; grid-template-columns: repeat(var(--columns), 1fr); grid-auto-rows: 1fr }
button { min-width: 0; min-height: 0; border-radius: 8px }
button:hover { background: #fff4e030 }
