/* Where the tablet (.work), the task (.brief) and the buttons (.panel) go. There are three layouts:
   side by side, stacked in a narrow window, and sideways in a short one, such as a phone on its side. */

/* The tablet's width is the same in all three, if there's room across. It goes by the window's
   height, and is as large as it can be while the heading and the prompt fit too. */
.desk {
  /* The drawing is 1080 by 840, as src/picture/sketch.stet has it. */
  --tablet-shape: 9 / 7;
  /* The heading and the prompt take 7.5rem between them, and either alone fits in 4rem. */
  --fit-with-both: calc((100svh - 7.5rem) * var(--tablet-shape));
  --fit-with-one: calc((100svh - 4rem) * var(--tablet-shape));
  /* In a short window, it crowds one of those out before it shrinks below this. */
  --comfortable: 30rem;
  /* It's never smaller than on a small upright phone. */
  --smallest: 18rem;
  --tablet-width: clamp(var(--smallest), max(var(--comfortable), var(--fit-with-both)), var(--fit-with-one));
}

.work { grid-area: work; display: grid; gap: 0.4rem; align-content: start; container-type: inline-size }
.work .board { width: 100cqw }
.brief { grid-area: brief }
.panel { grid-area: panel }

/* The zoom's buttons go below the tablet, where they can't cover a mark. The prompt leaves them room. */
.work .zoomable { overflow: visible }
.work .zoomable-buttons { inset: calc(100% + 0.4rem) 0 auto auto }
.prompt { display: grid; align-items: center; min-height: 2rem; padding-inline: 1rem 7rem }

/* Side by side. */
.desk {
  display: grid;
  grid-template:
    "work brief" auto
    "work panel" 1fr
    / minmax(0, var(--tablet-width)) minmax(19rem, 25rem);
  justify-content: center;
  gap: 1rem clamp(1.5rem, 3vw, 3rem);
}

/* Stacked. */
@media (max-width: 52rem) {
  .desk { grid-template: "brief" "work" "panel" / minmax(0, 1fr); gap: 0.75rem }
  .work { justify-self: center; width: min(100%, var(--tablet-width)) }
  .prompt { align-items: start; padding-left: 0; font-size: 0.88rem }
}

/* Sideways, even if the window is narrow. The tablet stays in view, and the rest scrolls beside it.
   The prompt's query below repeats this one, so change them together. */
@media (min-width: 34rem) and (max-height: 35rem) and (min-aspect-ratio: 3 / 2) {
  .desk {
    --narrowest-panel: 15rem;
    grid-template:
      "work brief" auto
      "work panel" 1fr
      / min(var(--tablet-width), 100% - var(--narrowest-panel)) minmax(0, 25rem);
    column-gap: 1rem;
  }

  .work { position: sticky; top: 0.25rem; align-self: start }
  .prompt { padding-left: 0; font-size: 0.88rem }
  .panel .tools { flex-wrap: wrap }
}

/* Undo and Redo mustn't move as they're used. Three things keep them still, and src/undoing.tests
   checks that they do.

   1. Whatever grows with the lines comes below them. That's in `Tools`, in src/desk.stet.

   2. When the desk is stacked, which is narrow and not sideways, the prompt is above them. So its
      height there is a fixed number of lines, whatever it says. */
@media (max-width: 52rem) and (not ((min-width: 34rem) and (max-height: 35rem) and (min-aspect-ratio: 3 / 2))) {
  .prompt { --lines: 3; height: calc(var(--lines) * var(--line-height) * 1em) }

  @media (max-width: 22rem) {
    .prompt { --lines: 4 }
  }
}

/* 3. The shelf is at least a screenful. Or else, at the page's end, a desk that got shorter would
      pull the page down. */
.shelves { min-height: 100lvh; align-content: start }
