.named { display: flex; align-items: center; gap: 0.65rem; font-weight: 600 }
