/* Every layout, and which window gets it. No other sheet has a media query. Each writes
   `@variant sideways { … }` instead, and the build puts the query in. A rem is normally 16 pixels.

   Layout         Window                                  What it looks like
   wide           any other                               The floor, with the stall to its right.
   stacked        up to 52rem wide                        One column: customers, floor, news, bolts.
   upright        stacked, and no wider than it's high    The floor shrinks to keep Bowl in sight.
   short-upright  upright, and up to 47rem high           The news and the line go below Bowl.
   sideways       from 35rem wide, and up to 32rem high   The floor fills the height, by a small stall.

   Wide is the plain rules, and each layout adds to those that also match. A sideways window may be
   stacked too, so write a sheet's variants in the order above. src/app.css has the sizes that decide
   how large the floor is in each. */

/* Tailwind is here only for its variants, and adds no style to the page. */
@import "tailwindcss/theme" layer(theme);

/* In any layout, the customers' full-size cards would push Bowl out of a window that's this short. */
@custom-variant short (@media (max-height: 47rem));

@custom-variant stacked (@media (max-width: 52rem));
@custom-variant upright { @variant stacked { @media (orientation: portrait) { @slot; } } }
@custom-variant short-upright { @variant upright { @variant short { @slot; } } }
@custom-variant sideways (@media (min-width: 35rem) and (max-height: 32rem));

/* Any layout but wide. The bolts, the news and the plan are compact. */
@custom-variant phone { @variant stacked { @slot; } @variant sideways { @slot; } }

/* These only adjust a layout. */

/* The page scrolls anyway, and its small floor wraps the news and the plan. */
@custom-variant low (@media (max-height: 42rem));

/* The full-size title wouldn't share a line with the longest takings. */
@custom-variant small-title { @media (max-width: 62rem) { @slot; } @variant low { @slot; } }

/* The news of three sales takes three lines, and not four. */
@custom-variant broad-upright { @variant upright { @media (min-width: 23.5rem) { @slot; } } }
