.warning { --picture-size: 1.7rem; display: flex; align-items: center; gap: 0.6rem; padding: 0.3rem 0.6rem; border-radius: 8px; background: var(--ember) }
p { color: var(--vellum); font-size: 0.9rem; line-height: 1.3 }
