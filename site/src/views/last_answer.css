/* The row keeps its height while it's empty, so the replies above it don't jump. */
div { display: flex; align-items: center; gap: 1rem; min-height: calc(44px + 0.4rem); padding-bottom: 0.4rem }
div:focus { outline: none }

p { flex: 1; margin: 0; color: var(--muted-foreground); line-height: 1.2; text-align: end }
strong { color: var(--foreground) }
button { flex: none }
