li { align-items: start }
details { flex: 1; min-width: 0; padding: 0; border: 0 }
summary { padding: 0 }
small { display: block; color: var(--muted-foreground); font-weight: 400; overflow-wrap: anywhere }
details :global(.points-table) { max-width: 20rem }
