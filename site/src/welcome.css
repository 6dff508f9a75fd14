.intro { margin-block: 3rem 1rem; display: grid; gap: 0.75rem; justify-items: center; text-align: center }
h1 { font-size: 2.4rem }
p { max-width: 22rem }
svg { width: 16rem; overflow: visible }
path { fill: none; stroke: var(--input) }
circle { fill: var(--starlight); filter: drop-shadow(0 0 5px var(--starlight)) }
