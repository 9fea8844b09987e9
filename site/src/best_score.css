.best { color: var(--dim); white-space: nowrap }
.perfect { color: var(--lamp); font-weight: 700 }
