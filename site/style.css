@import "stet/look";

/* The colours are those of a British trunk road's signs. A view's own styles are beside it. */
@palette { color: #0b6b4b; gray: warm }

:root {
  --radius: 0.6rem;
  --font-size: 15px;
  --paper: light-dark(#f6f4ee, #151816);
  --background: light-dark(white, #1e2220);
  --panel: var(--background);
  --sign: #0a5c41;
  --sign-yellow: #ffd84d;
}

/* Whatever shows a kind of mile takes its colours from one of these. */
.use-business, .role-temporary { --use: light-dark(#0a845d, #35c796); --use-text: light-dark(#086647, #62dcb2) }
.use-commuting, .role-regular { --use: light-dark(#e89a10, #f0b03f); --use-text: light-dark(#8d5600, #f4c268) }
.use-private, .role-personal { --use: light-dark(#a346c9, #cd8bea); --use-text: light-dark(#8730aa, #dca9f2) }
.role-home { --use: var(--foreground); --use-text: var(--foreground) }

html, body { background: var(--paper) }
body { font-variant-numeric: tabular-nums }

/* A name of her own may be too long for a phone, with nowhere to break it. */
h2, h3, p, small, .about, .caption, .name, .tiles button, td.wrap, .toast, [role=option] { overflow-wrap: anywhere }
[role=option] { height: auto; white-space: normal }

.masthead, main { padding-inline: max(1rem, 50% - 39rem) }

.masthead {
  display: flex;
  flex-wrap: wrap;
  align-items: center;
  justify-content: space-between;
  gap: 0.5rem 2rem;
  padding-block: 0.7rem;
  background: var(--sign);
  color: white;

  & h1 { display: flex; align-items: center; gap: 0.6rem; margin: 0; font-size: 1.25rem; color: inherit }
  & h1 svg { width: 1.6rem; height: 1.6rem; color: var(--sign-yellow) }
}

.masthead [role=tablist] { gap: 0.25rem; border: 0; box-shadow: none }

.masthead [role=tab] {
  padding: 0.35rem clamp(0.5rem, 2.6vw, 0.8rem);
  border: 0;
  border-radius: var(--radius);
  box-shadow: none;
  color: white;

  &:hover { background: rgb(255 255 255 / 15%) }
  &:focus-visible { outline: 2px solid var(--sign-yellow); outline-offset: -2px }
  &[aria-selected=true] { background: white; color: var(--sign) }
}

main { padding-block: 1.25rem 3rem }

.panel {
  display: grid;
  grid-template-columns: minmax(0, 1fr);
  align-content: start;
  gap: 0.8rem;
  padding: 1.1rem 1.25rem;
  border: 1px solid var(--border);
  border-radius: 0.9rem;
  background: var(--panel);

  & > h2 { margin: 0; font-size: 1.1rem }
  & > p { margin: 0 }
}

/* A place's icon, in a ring. */
.disc {
  display: grid;
  flex: none;
  place-items: center;
  width: var(--disc, 2.3rem);
  height: var(--disc, 2.3rem);
  border: 2px solid var(--use);
  border-radius: 50%;
  background: var(--panel);
  color: var(--use-text);

  & svg { width: 56%; height: 56% }
}

/* A press that leaves a field can bring a notice up over its own button, and must still land. */
body:has(main:active) :is(.toasts, .toasts *) { pointer-events: none }

.lost { margin: 0 0 1rem }
.screen-title { margin: 0; font-size: 1.5rem }
.small-print { margin: 2rem 0 0; font-size: 0.8rem; text-align: center; color: var(--muted-foreground) }

@media print {
  html, body { background: none }
  .masthead { background: none; color: inherit }
  .masthead [role=tablist] { display: none }
  .panel { break-inside: avoid }
}
