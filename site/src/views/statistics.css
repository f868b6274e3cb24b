strong { color: var(--tone, var(--trace)) }
