.progress { color: var(--water); font-size: 0.8rem; font-weight: 500; white-space: nowrap }
