.welcome {
  z-index: 1;
  display: flex;
  align-items: center;
  gap: 2cqw;
  max-width: 96%;
  padding: 1.6cqw 2.2cqw;
  border: 1px solid var(--edge);
  border-radius: 12px;
  background: #17152aee;
  box-shadow: 0 8px 30px #0007;
}

.welcome p { margin: 0; color: var(--dim); font-size: clamp(0.7rem, 1.7cqw, 1rem); line-height: 1.35 }
.welcome strong { display: block; color: var(--cream); font: 600 clamp(0.8rem, 2.5cqw, 1.5rem) / 1.3 var(--font-heading) }
.welcome button { flex: none; font-weight: 700 }

@container (width < 34rem) {
  .welcome { padding-block: 1cqw }
  .welcome button { width: 4.6rem; padding: 0.2rem; font-size: 0.75rem; line-height: 1.1; white-space: normal }
  .welcome :global(svg) { display: none }
}
