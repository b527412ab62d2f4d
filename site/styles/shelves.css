/* Four planks, with a lesson's five tablets standing on each. */
.shelves { display: grid; gap: 2.2rem; max-width: 76rem; margin: 2.5rem auto 0; scroll-margin-top: 1.5rem }

.shelves .eyebrow { margin: 0 0 0.7rem; font-weight: 400 }

.shelves ol {
  display: grid;
  grid-template-columns: repeat(5, minmax(0, 1fr));
  row-gap: 1.2rem;
  margin: 0;
  padding: 0;
  list-style: none;
}

.shelves li { margin: 0 }
.shelves a { display: grid; color: inherit; text-align: center; text-decoration: none; line-height: 1.3 }
.shelves .tablet { --bulk: 2.6; margin: 0 7% -0.2rem; transition: translate 0.15s }
.shelves a:hover .tablet { translate: 0 -0.3rem }
.shelves .barley { display: none }
.shelves small { color: var(--faded) }
.shelves [aria-current] span { color: var(--gold); font-weight: 700 }
.shelves [aria-current] .tablet { filter: drop-shadow(0 0 0.6rem #eab35caa) }

.shelves a span::before {
  content: "";
  display: block;
  height: 0.7rem;
  margin-bottom: 0.5rem;
  background: linear-gradient(#8a6038, #5b3b1f 35%, #3a2412);
  box-shadow: 0 0.3rem 0.4rem #0007;
}

.colophon { padding: 1.5rem; border-block: 1px solid var(--rule); text-align: center }
.colophon h2 { margin: 0 0 0.4rem; color: var(--gold); font-size: 1.8rem; font-weight: 400 }
.colophon p { margin: 0 }

@media (max-width: 44rem) {
  .shelves ol { grid-template-columns: repeat(3, minmax(0, 1fr)); font-size: 0.85rem }
}
