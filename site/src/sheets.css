.leaf {
  width: min(100% - 1rem, 62rem);
  max-width: none;
  max-height: calc(100dvh - 1.5rem);
  padding: 1.1rem clamp(0.9rem, 3vw, 1.75rem) 1.4rem;
  border-color: #ffffff20;
  border-radius: 20px;
  background: #2a1a26;
  color: var(--cream);
}

.leaf-primer, .leaf-easel { width: min(100% - 1rem, 46rem) }
header { display: flex; align-items: center; justify-content: space-between }
h2 { margin: 0; font-size: 1.7rem; font-weight: 500 }
