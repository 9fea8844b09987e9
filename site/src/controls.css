.dial { display: grid; grid-template-columns: 5rem auto minmax(0, 1fr) auto; align-items: center }
label { gap: 0; color: var(--dim); font-size: 0.75rem; font-weight: 400; line-height: 1.2 }
b { color: var(--cream); font-size: 0.95rem; font-variant-numeric: tabular-nums; white-space: nowrap }
input { width: 100%; min-width: 0 }
.primary { min-height: 2.6rem; font-size: 1.05rem; font-weight: 700 }
