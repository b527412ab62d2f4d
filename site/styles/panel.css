/* The tally and the buttons beside the tablet. */
.panel {
  display: grid;
  grid-template-columns: minmax(0, 1fr);
  gap: 0.9rem;
  align-content: start;
  padding-top: 1rem;
  border-top: 1px solid var(--rule);
}

.panel button, .panel .button { min-height: 2.6rem; font-size: 1rem }
.panel .primary { font-weight: 700 }
.tools { display: flex; gap: 0.5rem }
.tools > * { flex: 1 1 auto }

.changes { flex-wrap: wrap }
.changes > button { padding-inline: 0.4rem }
.changes > [aria-expanded="true"] { box-shadow: inset 0 0 0 2px var(--gold) }

.choices { display: flex; flex-wrap: wrap; align-items: center; gap: 0.4rem; min-height: 2.6rem }
.choices > span { color: var(--faded) }
.choices button, .question button { min-width: 2.9rem; padding-inline: 0.5rem }
.choices [aria-pressed="true"] { background: #9c2a14; color: #fff6e0; box-shadow: inset 0 0 0 2px var(--gold); text-decoration: underline }

.question { display: flex; flex-wrap: wrap; gap: 0.4rem; padding-left: 0.8rem; border-left: 2px solid var(--gold); scroll-margin-block: 0.9rem }
.question > p { flex-basis: 100% }

.tally { display: flex; align-items: center; justify-content: space-between; gap: 1rem }
.tally p { white-space: nowrap }
.wedges { display: flex; gap: 3px; min-width: 0 }
.wedges svg { width: 1rem; min-width: 0; height: 2.1rem; fill: transparent; stroke: #9c8668; transition: fill 0.3s }
.wedges .used { fill: var(--gold); stroke: var(--gold) }
.wedges .extra { fill: #d9704c; stroke: #d9704c }

.panel:focus, .verdict:focus, .question:focus { outline: none }
.verdict { display: grid; gap: 0.6rem }
.verdict h3 { margin: 0; color: var(--gold); font-size: 1.3rem; font-weight: 400 }
.verdict.failed h3 { color: #ff9f80 }
.verdict p { line-height: 1.4 }
.verdict .praise { color: var(--faded); font-style: italic }

.panel > .primary:disabled { background: none; box-shadow: inset 0 0 0 1px var(--rule); color: var(--faded); font-weight: 400; opacity: 1 }
.help { padding-top: 0.6rem; border-top: 1px solid var(--rule) }
.help button { color: var(--faded) }
.hint { padding-left: 0.8rem; border-left: 2px solid var(--gold); font-style: italic; line-height: 1.4 }
