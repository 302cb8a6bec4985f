/* There is room for all that may show, so that the rows never move under a finger. */
section { display: grid; grid-template: 1.75rem minmax(2.6rem, auto) / 1fr auto; gap: 0.3rem }

section button { height: 1.75rem; min-height: 0; padding: 0 0.8rem; font-size: 0.95rem }
.everyone { grid-area: 1 / 2 }
section button.original { justify-self: start; gap: 0.5rem; padding: 0; border: 0; background: none }

.track { width: 2.2rem; height: 1.2rem; padding: 0.15rem; border: 1px solid var(--faint); border-radius: 1rem }
.track::after { content: ""; display: block; height: 100%; aspect-ratio: 1; border-radius: 50%; background: var(--faint); transition: translate 0.2s }
[aria-checked=true] .track { border-color: var(--gold); background: var(--gold) }
[aria-checked=true] .track::after { background: var(--night); translate: 1rem }

p { grid-area: 2 / 1 / 3 / -1; margin: 0; color: var(--faint); font-size: 0.9rem; line-height: 1.3rem }
strong { color: white }
.drift { display: block; color: white; font-variant-numeric: lining-nums tabular-nums; word-spacing: 0.4em }
