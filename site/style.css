@import "stet/look";

@palette { color: #e9c46a }

:root {
  --night: #0b0913;
  --flour: #f4ecdc;
  --faint: #b0a7b8;
  --gold: #ecc873;
  --line: rgb(244 236 220 / 0.14);
  --font-sans: "Iowan Old Style", "Palatino Linotype", Palatino, Georgia, "Liberation Serif", serif;
  --font-heading: var(--font-sans);
  --font-size: 1rem;
}

html, body { background: var(--night); overflow-x: clip }

/* Otherwise the buttons would move sideways when a long list brings a scrollbar. */
html { overflow-y: scroll }

main {
  background: none;
  color: var(--flour);
  display: grid;
  grid-template-columns: 25rem minmax(0, 1fr);
  grid-template-rows: auto auto auto 1fr auto;
  gap: 1.1rem 1.5rem;
  max-width: 105rem;
  min-height: 100dvh;
  margin: 0 auto;
  padding: 0 1rem 0 clamp(1.5rem, 4vw, 5rem);
}

main > header { padding-top: clamp(1.25rem, 12vh - 4rem, 7rem) }
main > header p { margin: 0.5rem 0 0; color: var(--faint) }

main > footer { padding-bottom: clamp(1.25rem, 12vh - 4rem, 7rem); color: var(--faint); font-size: 0.9rem }

h1 { margin: 0; font-size: 2.25rem; font-weight: 400; line-height: 1.1; letter-spacing: -0.01em }
h1 em { color: var(--gold) }

/* There is room for the longest caption, so that the buttons never move under a finger. */
.caption { min-height: 7.75rem; padding-top: 1rem; border-top: 1px solid var(--line) }
.caption > * { margin: 0; animation: appear 0.5s }
.caption h2 { color: var(--gold); font-size: 1.4em; font-style: italic; font-weight: 400 }
.caption p { margin-top: 0.3rem; line-height: 1.45 }

@keyframes appear { from { opacity: 0 } }

/* Several files draw buttons and key caps, and their own sheets build on these. */
:where(main) button {
  height: 3rem;
  border: 1px solid rgb(236 200 115 / 0.4);
  border-radius: 1.5rem;
  background: rgb(244 236 220 / 0.04);
  color: var(--flour);
  font-size: 1.1rem;
  transition: background 0.2s, box-shadow 0.2s;
}

:where(main) button:hover { background: rgb(244 236 220 / 0.12) }
:where(main) button.inviting { background: var(--gold); color: var(--night) }
:where(main) button.inviting:hover { background: #f6da94 }

:where(main) kbd {
  padding: 0.1rem 0.6rem;
  border: 1px solid;
  background: none;
  box-shadow: none;
  color: inherit;
  font: 0.8rem var(--font-sans);
  opacity: 0.75;
}

@media (hover: none) { :where(main) kbd { display: none } }

main > * { z-index: 1 }

.rose {
  position: sticky;
  top: 0;
  z-index: 0;
  grid-area: 1 / 2 / -1;
  display: grid;
  place-items: center;
  height: 100dvh;
  container-type: size;
  pointer-events: none;
}

.rose > *, .rose::after { position: relative; grid-area: 1 / 1 }
.rose canvas, .rose::after { width: 98cqmin; height: 98cqmin }

/* This gives the glass its ripples, and the wall its grain. */
.rose::after { content: ""; background: url(./ripples.svg) center / cover; will-change: transform }

#glow { scale: 1.5 }
#glass { border-radius: 50%; pointer-events: auto; touch-action: manipulation; -webkit-tap-highlight-color: transparent }

.weight {
  top: 7.1cqmin;
  z-index: 1;
  margin: 0;
  font-size: max(2.3cqmin, 0.65rem);
  font-variant-numeric: lining-nums tabular-nums;
}

.books { display: flex; flex-direction: column; gap: 1.1rem; min-width: 0 }

main .recipe-book { margin-inline: -0.4rem; padding-inline: 0; border: 0; background: none; box-shadow: none }
.recipe-book table { width: 100%; min-width: 0; table-layout: fixed; background: none }
.recipe-book :is(thead, tr, th, td) { border: 0; background: none; box-shadow: none }

.recipe-book :is(th, td) {
  height: auto;
  padding: 0.2rem 0;
  overflow: visible;
  color: var(--faint);
  font-size: 0.95rem;
  font-variant-numeric: lining-nums tabular-nums;
  font-weight: 400;
}

.recipe-book thead th { border-bottom: 1px solid var(--line); font-style: italic }
.recipe-book tr > :first-child { width: 21% }
.recipe-book tr > :last-child { width: 15% }
.recipe-book tbody tr > :first-child { color: var(--flour) }
.recipe-book tbody tr > :last-child { color: var(--gold) }

.recipe-book tr:has(.cook[aria-disabled=false]:hover) { background: rgb(244 236 220 / 0.06) }

.recipe-book tr:has(.cook[aria-pressed=true]) {
  border-radius: 0.2rem;
  outline: 2px solid white;
  outline-offset: -2px;
  background: rgb(244 236 220 / 0.16);
}

.recipe-book tr > :first-child { padding-left: 0.4rem }
.recipe-book tr > :last-child { padding-right: 0.4rem }

.recipe-book button.cook {
  height: auto;
  min-height: 0;
  padding: 0;
  border: 0;
  background: none;
  color: inherit;
  font: inherit;
  opacity: 1;
}

.recipe-book button.cook[aria-pressed=true] { font-weight: 700 }
.recipe-book button.cook[aria-disabled=true] { cursor: default }

/* A faded weight would lie over the row's button, and take its clicks. */
.recipe-book span { pointer-events: none }

.original-name { color: var(--gold); font-size: 0.9em; font-style: italic; white-space: normal }
.you { color: var(--gold); font-style: italic; font-weight: 700 }
.handful { color: hsl(var(--hue) 40% 70%); transition: color 0.4s, text-shadow 0.4s }
.handful.sounding { color: white; text-shadow: 0 0 0.4em hsl(var(--hue) 100% 65%), 0 0 1em hsl(var(--hue) 100% 55%) }

@media (min-width: 100rem) and (min-height: 58rem) {
  html { font-size: 118% }
}

/* A phone on its side keeps the two columns, in smaller type. */
@media (max-width: 60rem) and (orientation: landscape) {
  html { font-size: 80% }
}

@media (max-width: 36rem), (orientation: portrait) {
  html { font-size: min(100%, 4.1vw) }
  main { display: flex; flex-direction: column; gap: 0.75rem; max-width: 40rem; padding: 0 1rem }
  main > header { padding-top: 1.1rem; text-align: center }
  main > header p { font-size: 0.85rem }
  h1 { font-size: 1.75rem }
  .rose { position: relative; height: min(100vw, 52svh); margin: -0.5rem -1rem }
  .caption { min-height: 6.75rem; padding-top: 0; border: 0; text-align: center }
}
