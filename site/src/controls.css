.controls { display: grid; grid-template-columns: 8rem 1fr; gap: 0.6rem 0.75rem; align-items: center }
.controls p { grid-column: 1 / -1; margin: 0; color: var(--gold); font-size: 0.9rem }

button {
  height: 3rem;
  border: 1px solid rgb(236 200 115 / 0.4);
  border-radius: 1.5rem;
  background: rgb(244 236 220 / 0.04);
  color: var(--flour);
  font-size: 1.1rem;
  transition: background 0.2s, box-shadow 0.2s;
}

button:hover { background: rgb(244 236 220 / 0.12) }
button.inviting { background: var(--gold); color: var(--night) }
button.inviting:hover { background: #f6da94 }
button.inviting.held { background: #fffaf0; box-shadow: 0 0 2rem rgb(255 236 190 / 0.5) }

#pour { gap: 0.75rem; touch-action: none; user-select: none; -webkit-user-select: none }

.tuning { grid-column: 1 / -1; display: grid; grid-template-columns: 1fr 1fr; gap: 0.75rem }

/* A quick run of taps mustn't zoom the page, or select the words. */
.tuning button { height: 2.75rem; gap: 0.75rem; font-size: 1rem; touch-action: manipulation; user-select: none; -webkit-user-select: none }
.tuning button[aria-disabled=true] { background: none; opacity: 0.5; cursor: default }

kbd {
  padding: 0.1rem 0.6rem;
  border: 1px solid;
  background: none;
  box-shadow: none;
  color: inherit;
  font: 0.8rem var(--font-sans);
  opacity: 0.75;
}

@media (hover: none) { kbd { display: none } }

.volume { display: flex; height: 1.75rem; gap: 0.5rem; align-items: center; color: var(--faint) }
.volume input { flex: 1; width: 0; min-width: 0; accent-color: var(--gold) }

button.share {
  justify-self: end;
  height: 1.75rem;
  min-height: 0;
  padding: 0 0.6rem;
  border: 0;
  background: none;
  color: var(--gold);
  font-size: 0.95rem;
}

button.share:hover { text-decoration: underline }

.address { display: block; width: 100%; margin-top: 0.4rem }
