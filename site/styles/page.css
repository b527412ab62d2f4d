/* The schoolroom: a dark reed mat under a lamp, and the words on it. Where things go is in layout.css. */
:root {
  --serif: "Iowan Old Style", "Palatino Linotype", Palatino, "Book Antiqua", Georgia, "Liberation Serif", serif;
  --font-sans: var(--serif);
  --font-heading: var(--serif);
  --font-size: 17px;
  --radius: 8px;
  --parchment: #f3e6cf;
  --faded: #c2ae90;
  --gold: #eab35c;
  --rule: #eab35c30;
}

body {
  min-height: 100dvh;
  color: var(--parchment);
  background:
    radial-gradient(70rem 46rem at 36% 24rem, #8a552566, transparent 75%),
    repeating-linear-gradient(90deg, #00000024 0 2px, transparent 2px 96px),
    repeating-linear-gradient(#ffffff05 0 7px, #00000026 7px 9px),
    #1b130e;
}

.school {
  max-width: 90rem;
  margin-inline: auto;
  padding: 0 clamp(0.75rem, 3vw, 2.5rem) 3rem;
  background: none;
  color: var(--parchment);
}

.masthead {
  display: flex;
  align-items: center;
  gap: 0.5rem;
  min-height: 3.6rem;
}

.masthead h1 {
  margin: 0 auto 0 0;
  color: var(--gold);
  font-size: clamp(1rem, 4.2vw, 1.35rem);
  font-weight: 400;
  letter-spacing: 0.04em;
}

.prompt { --line-height: 1.25; color: var(--faded); font-style: italic; line-height: var(--line-height) }
.prompt.refused { color: #ff9f80; scroll-margin-block: 0.9rem }

.brief {
  display: grid;
  gap: 0.6rem;
  padding-top: 1rem;
}

.desk p { margin: 0 }

.brief h2 {
  margin: -0.4rem 0 0;
  font-size: 2rem;
  font-weight: 400;
  line-height: 1.1;
}

.eyebrow {
  color: var(--gold);
  font-size: 0.78rem;
  letter-spacing: 0.16em;
  text-transform: uppercase;
}

.story { color: var(--faded); line-height: 1.45 }

.task {
  font-size: 1.22rem;
  font-weight: 700;
  line-height: 1.3;
}

@media (max-width: 52rem) {
  .masthead { gap: 0 }
  .masthead h1 { letter-spacing: 0 }
  .masthead .progress { padding-inline: 0.4rem; font-size: 0.82rem }
  .brief { padding-top: 0; gap: 0.45rem }
  .brief h2 { font-size: 1.6rem }
  .story { font-size: 0.94rem; line-height: 1.35 }
  .task { font-size: 1.08rem }
}

.instructions { width: 34rem; max-width: calc(100vw - 1.5rem) }
.instructions h2 { margin: 0 0 0.8rem; color: var(--gold); font-weight: 400; outline: none }
.instructions ol { display: grid; gap: 0.5rem; margin: 0 0 1rem; padding-left: 1.3rem; line-height: 1.4 }

@media (hover: none) {
  .instructions .shortcuts { display: none }
}
