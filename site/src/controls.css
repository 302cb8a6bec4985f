.controls { display: grid; grid-template-columns: 8rem 1fr; gap: 0.6rem 0.75rem; align-items: center }

.tuning { grid-column: 1 / -1; display: grid; grid-template-columns: 1fr 1fr; gap: 0.75rem }

/* A quick run of taps mustn't zoom the page, or select the words. */
button.tune { height: 2.75rem; gap: 0.75rem; font-size: 1rem; touch-action: manipulation; user-select: none; -webkit-user-select: none }
button.tune[aria-disabled=true] { background: none; opacity: 0.5; cursor: default }

.volume { display: flex; height: 1.75rem; gap: 0.5rem; align-items: center; color: var(--faint) }
.volume input { flex: 1; width: 0; min-width: 0; accent-color: var(--gold) }

button.share {
  justify-self: end;
  height: 1.75rem;
  min-height: 0;
  padding: 0 0.6rem;
  border: 0;
  background: none;
  color: var(--gold);
  font-size: 0.95rem;
}

button.share:hover { text-decoration: underline }
