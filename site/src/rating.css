.stars { color: #39436e; letter-spacing: 0.08em; white-space: nowrap }
.earned { color: var(--amber) }
