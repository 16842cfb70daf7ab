.leaf {
  width: min(100% - 1rem, 62rem);
  max-width: none;
  max-height: calc(100dvh - 1.5rem);
  padding: 0 clamp(0.9rem, 3vw, 1.75rem) 1.4rem;
  scroll-padding-top: 4rem;
  border-color: #ffffff20;
  border-radius: 20px;
  background: #2a1a26;
  color: var(--cream);
}

.leaf-primer, .leaf-easel { width: min(100% - 1rem, 46rem) }

header {
  position: sticky;
  top: 0;
  z-index: 1;
  display: flex;
  align-items: center;
  justify-content: space-between;
  margin: 0 -0.7rem;
  padding: 1rem 0.7rem 0.5rem;
  background: inherit;
}

h2 { margin: 0; font-size: 1.7rem; font-weight: 500 }
