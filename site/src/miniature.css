.miniature { position: relative; aspect-ratio: var(--shape, 3 / 2); border-radius: 10px; overflow: hidden }
