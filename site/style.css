@import "stet/look";

@palette { color: #7c1f2e; gray: warm }

/* Each view's own styles are in the .css file beside it, and they all share these layouts.

   wide               (width >= 1000px)
     Whole tags ride on the belt, and a box has two rows of two.
   narrow             (width < 1000px)
     Only names ride on the belt, with the chosen tag above it. A box has one column.
   phone              (width < 1000px) and (height < 900px)
     It's narrow, and the belt and the top bar give up height to the boxes.
   upright phone      (width < 560px) and (height < 900px)
     It's a phone, and drops the title and the crates' meter while the boxes are out.
   phone on its side  (560px <= width < 1000px) and (height < 560px)
     It's a phone, with the chosen tag beside the belt, and two rows of two in a box again.

   A media query can't use a variable, so each sheet repeats the queries that it needs, in this order
   from narrow on, and marks each with its layout's name. To move a breakpoint, change them all. */
:root {
  --font-heading: "Iowan Old Style", "Palatino Linotype", Palatino, Georgia, "Liberation Serif", serif;
  --ink: #341a10;
  --faded: #75594a;
  --paper: #fff7e6;
  --gold: #efbf4f;
  --wine: #7c1f2e;
  --yes: #1d6f42;
  --no: #b92a24;
  --appeal: #1c56a8;
  --appeal-paper: #e2eeff;
}

/* A reason has a bright color for foil, and a darker one for text. */
.reason-safety { --foil: #f58a2a; --dye: #a34a00 }
.reason-money { --foil: #35b0a0; --dye: #0b6b61 }
.reason-taste { --foil: #f0699b; --dye: #b3205c }
.reason-tradition { --foil: #7b7fe0; --dye: #4546ab }

body { background: #2b150d }

/* The game is laid out in ems, and this sizes it to fit the window. */
main {
  max-width: 112em;
  min-height: 100dvh;
  display: flex;
  flex-direction: column;
  margin: 0 auto;
  padding: 0;
  background: repeating-linear-gradient(#0000 0 5.4em, #0003 0 5.5em), linear-gradient(#5d3521, #3f2114);
  color: var(--ink);
  font-size: clamp(12px, min(1.17vw, 2.05vh), 22px);

  /* Stamps and newsletters fly in from beyond the edges, and mustn't widen the page. */
  overflow-x: clip;
}

.letterhead { color: var(--wine); font-size: .8em; font-weight: 700; letter-spacing: .14em; text-transform: uppercase }

@media (width < 1000px) { /* narrow */
  main { font-size: clamp(12px, min(2.4vw, 1.55vh), 18px) }
}

/* The button that moves the game on. */
.brass {
  height: auto;
  padding: .55em 1.4em;
  border: 2px solid var(--ink);
  border-radius: .5em;
  background: var(--gold);
  box-shadow: 0 .2em 0 var(--ink);
  color: var(--ink);
  font: 700 1.2em var(--font-heading);
}
.brass:hover { background: #ffd772 }
.brass:active { translate: 0 .2em; box-shadow: none }

/* The look's own ring is too dark to see on a box. */
:focus-visible { outline-color: #3d9bff }

h1, h2, h3, p { margin: 0 }

@media (prefers-reduced-motion: reduce) {
  *, ::before, ::after { animation: none !important }
}
