/* These are all of the page's layouts, and no other sheet names a size of window.

   The span keeps its size and its place, so in a small window it's the panels that give way. A
   panel's own sheet says how, as in `@variant narrow { … }`. Several layouts can apply at once. Each
   rule lists them in the order that they have here, and where two disagree, the later one wins.

   Tailwind, which comes with Stet, turns these names into media queries as the site is built. The
   page uses nothing else of it. src/layouts.tests tries the layouts. */
@import "tailwindcss/utilities" source(none);

/* By width */

/* With eleven days to show, the full-size bar needs about 1000 px. So the tools shrink. */
@custom-variant snug (@media (max-width: 1020px));

/* Even with small tools, the bar needs about 820 px. So it has two rows, and the other panels have
   smaller type. */
@custom-variant narrow (@media (max-width: 840px));

/* On an upright phone, the almanac and the goal fill the top of the screen. So the menu drops its
   icons, and the notices go below them. */
@custom-variant slim (@media (max-width: 420px));

/* By height */

/* The full-size bar, keeper and note need a window of 800 px to stay clear of the span. So the
   tools get lower. */
@custom-variant low (@media (max-height: 799px));

/* The other panels close up in a low window too, and in any narrow one that isn't upright, which
   has less room below the span. */
@custom-variant tight {
  @media (max-height: 799px), (max-width: 840px) and (min-aspect-ratio: 1) { @slot; }
}

/* On a small phone or laptop, a note's paragraphs would reach the span. So they run together, and
   the panels lose some padding. */
@custom-variant short (@media (max-height: 640px));

/* There's room below the span for little more than the bar and a note. So the panels drop their
   headings, and the tools their costs. */
@custom-variant flat (@media (max-height: 520px));

/* By both */

/* A phone on its side is flat, but from 560 px there's room between the almanac and the goal. So
   the keeper speaks from there, under the menu. */
@custom-variant sideways (@media (min-width: 560px) and (max-height: 520px));

/* To save height, the bar goes back to one row. That's so when the window is sideways, and in a
   narrow one that isn't upright, from the 667 px of the smallest phone that the bar has to fit. */
@custom-variant one-row {
  @media (min-width: 560px) and (max-height: 520px),
    (min-width: 667px) and (max-width: 840px) and (min-aspect-ratio: 1) { @slot; }
}

/* With the days' dots, that one row needs about 700 px, and more in a wide font. So up to 760 px it
   drops them, as does any flat window. */
@custom-variant no-dots {
  @media (max-width: 760px) and (max-height: 520px),
    (min-width: 667px) and (max-width: 760px) and (min-aspect-ratio: 1) { @slot; }
}
