.partner { display: flex; gap: 0.75rem; align-items: center; padding: 0.75rem; border-radius: var(--radius); background: var(--muted) }
.partner > div { flex: 1; min-width: 0; overflow-wrap: anywhere }
.partner small { display: block; color: var(--muted-foreground) }
