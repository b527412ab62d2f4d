/* The schoolroom: a dark reed mat under a lamp, with the tablet on the left and words on the right. */
:root {
  --serif: "Iowan Old Style", "Palatino Linotype", Palatino, "Book Antiqua", Georgia, "Liberation Serif", serif;
  --font-sans: var(--serif);
  --font-heading: var(--serif);
  --font-size: 17px;
  --radius: 8px;
  --parchment: #f3e6cf;
  --faded: #c2ae90;
  --gold: #eab35c;
  --rule: #eab35c30;
}

body {
  min-height: 100dvh;
  color: var(--parchment);
  background:
    radial-gradient(70rem 46rem at 36% 24rem, #8a552566, transparent 75%),
    repeating-linear-gradient(90deg, #00000024 0 2px, transparent 2px 96px),
    repeating-linear-gradient(#ffffff05 0 7px, #00000026 7px 9px),
    #1b130e;
}

.school {
  max-width: 90rem;
  margin-inline: auto;
  padding: 0 clamp(0.75rem, 3vw, 2.5rem) 3rem;
  background: none;
  color: var(--parchment);
}

.masthead {
  display: flex;
  align-items: center;
  gap: 0.5rem;
  min-height: 3.6rem;
}

.masthead h1 {
  margin: 0 auto 0 0;
  color: var(--gold);
  font-size: clamp(1rem, 4.2vw, 1.35rem);
  font-weight: 400;
  letter-spacing: 0.04em;
}

/* The tablet is as large as it can be while it fits the window with the heading and the line below
   it. In a short window, it leaves room for just one of those. */
.desk {
  --tablet-width: clamp(18rem, max(30rem, (100svh - 7.5rem) * 9 / 7), (100svh - 4rem) * 9 / 7);
  display: grid;
  grid-template:
    "work brief" auto
    "work panel" 1fr
    / minmax(0, var(--tablet-width)) minmax(19rem, 25rem);
  justify-content: center;
  gap: 1rem clamp(1.5rem, 3vw, 3rem);
}

.work { grid-area: work; display: grid; gap: 0.4rem; align-content: start; container-type: inline-size }
.work .board { width: 100cqw }

/* The zoom's buttons go below the tablet, where they can't cover a mark. */
.work .zoomable { overflow: visible }
.work .zoomable-buttons { inset: calc(100% + 0.4rem) 0 auto auto }

.prompt {
  display: grid;
  align-items: center;
  min-height: 2rem;
  padding-inline: 1rem 7rem;
  color: var(--faded);
  font-style: italic;
  line-height: 1.25;
}

.prompt.refused { color: #ff9f80; scroll-margin-block: 0.9rem }

.brief {
  grid-area: brief;
  display: grid;
  gap: 0.6rem;
  padding-top: 1rem;
}

.desk p { margin: 0 }

.brief h2 {
  margin: -0.4rem 0 0;
  font-size: 2rem;
  font-weight: 400;
  line-height: 1.1;
}

.eyebrow {
  color: var(--gold);
  font-size: 0.78rem;
  letter-spacing: 0.16em;
  text-transform: uppercase;
}

.story { color: var(--faded); line-height: 1.45 }

.task {
  font-size: 1.22rem;
  font-weight: 700;
  line-height: 1.3;
}

@media (max-width: 52rem) {
  .desk {
    grid-template: "brief" "work" "panel" / minmax(0, 1fr);
    gap: 0.75rem;
  }

  .work { justify-self: center; width: min(100%, var(--tablet-width)) }
  .masthead { gap: 0 }
  .masthead h1 { letter-spacing: 0 }
  .masthead .progress { padding-inline: 0.4rem; font-size: 0.82rem }
  .brief { padding-top: 0; gap: 0.45rem }
  .brief h2 { font-size: 1.6rem }
  .story { font-size: 0.94rem; line-height: 1.35 }
  .task { font-size: 1.08rem }

  /* The buttons are below the prompt here, so its height mustn't depend on what it says. */
  .prompt { height: 3.75em; padding-left: 0; align-items: start; font-size: 0.88rem }
}

@media (max-width: 22rem) {
  .prompt { height: 5em }
}

/* On a phone held sideways, the tablet stays in view while the words and buttons scroll beside it. */
@media (min-width: 34rem) and (max-height: 35rem) and (min-aspect-ratio: 3 / 2) {
  .desk {
    grid-template:
      "work brief" auto
      "work panel" 1fr
      / min(var(--tablet-width), 100% - 15rem) minmax(0, 25rem);
    column-gap: 1rem;
  }

  .work { position: sticky; top: 0.25rem; align-self: start }
  .prompt { height: auto; padding-left: 0; font-size: 0.88rem }
  .panel .tools { flex-wrap: wrap }
}

.instructions { width: 34rem; max-width: calc(100vw - 1.5rem) }
.instructions h2 { margin: 0 0 0.8rem; color: var(--gold); font-weight: 400; outline: none }
.instructions ol { display: grid; gap: 0.5rem; margin: 0 0 1rem; padding-left: 1.3rem; line-height: 1.4 }

@media (hover: none) {
  .instructions .shortcuts { display: none }
}
