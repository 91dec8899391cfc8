.invention { --picture-size: 5.6rem; display: flex; align-items: center; gap: 1rem }
h4 { margin-bottom: 0.2rem; color: var(--madder); font-size: 1.1rem; letter-spacing: 0; text-transform: none }
p { font-size: 0.97rem; line-height: 1.35 }

@media (max-width: 480px) {
  .invention { --picture-size: 4.2rem; gap: 0.7rem }
}
