.how-to-play { width: 36rem }
.how-to-play p { margin: 0 0 0.8rem }
.how-to-play :global(dl) { display: grid; grid-template-columns: 1fr 1fr; column-gap: 2rem }
.how-to-play strong { color: var(--lamp) }
