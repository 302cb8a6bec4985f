p { grid-column: 1 / -1; margin: 0; color: var(--gold); font-size: 0.9rem }
.address { display: block; width: 100%; margin-top: 0.4rem }
