/*
 * Every size at which the page changes its layout is named here, and nowhere else. Any style sheet
 * can write `@variant sideways { … }`, which the build turns into the query that it stands for.
 * After moving an edge, run test/every-screen.mjs and test/styles.mjs.
 *
 * There are three layouts.
 * - By default, the cage is beside the board, and the buttons are below the board.
 * - `stacked` has the cage above the board.
 * - `sideways` has the cage, the board and the buttons in a row.
 * The other names only tighten one of these. A small screen can be both stacked and sideways, and
 * then sideways has to win, so put its rules after the others.
 */

/* This is too narrow for a cage beside the board, which needs 21rem. */
@custom-variant narrow (@media (max-width: 760px));

/* An upright tablet has to be this high for a practice's result to fit above the board. */
@custom-variant tall-tablet (@media (max-width: 1100px) and (min-height: 900px) and (orientation: portrait));

@custom-variant stacked { @variant narrow { @slot; } @variant tall-tablet { @slot; } }

/* The other layouts are 38rem high, or 608px. Three columns need 568px, as on the smallest phones. */
@custom-variant sideways (@media (min-width: 568px) and (max-height: 607px));

/* Either way up, a phone has smaller words, cards and buttons. */
@custom-variant phone { @variant narrow { @slot; } @variant sideways { @slot; } }

/* A stacked deal keeps its margins on a phone of 360 by 640, but not on a shorter one. */
@custom-variant short-phone { @variant narrow { @media (max-height: 639px) { @slot; } } }

/* A short phone that isn't sideways has no room for the title, and nor has one under 360px wide. */
@custom-variant tiny-phone {
  @variant short-phone { @media (max-width: 567px) { @slot; } }
  @media (max-width: 359px) { @slot; }
}

/* This has no room for the title, or for wide buttons. */
@custom-variant narrow-sideways { @variant sideways { @media (max-width: 800px) { @slot; } } }

/* Below 375px, a column can't hold a practice's six buttons at their full height. */
@custom-variant low-sideways { @variant sideways { @media (max-height: 374px) { @slot; } } }

/* The top of the page has no room for the depth beside the title and the sound's controls. */
@custom-variant no-room-for-depth (@media (max-width: 1000px));

/* On one line, the notice of no sound would push the help button onto a row of its own. */
@custom-variant no-room-for-notice (@media (max-width: 480px));

/* The rest go by the size of the cage, and not the screen, since each layout shapes it differently. */

/* Upright cards would leave no room for the rivals and the narration. */
@custom-variant squat-cage (@container (max-height: 13.5rem));

/* A scorecard and the four hands fill this, so the portraits and the narration have to go. */
@custom-variant low-cage (@container (max-height: 16rem));

/* Just above that they're back, and your own cards have to make way for them. */
@custom-variant middling-cage { @variant not-low-cage { @container (max-height: 21rem) { @slot; } } }

/* The standings leave no room for the rivals. A ride's have one more row of buttons than a practice's. */
@custom-variant filled-by-standings (@container (max-height: 19rem));
@custom-variant filled-by-ride-standings (@container (max-height: 22rem));

/* The standings' heading and buttons wrap here, with no height to spare. */
@custom-variant cramped-cage (@container (max-height: 20.5rem) and (max-width: 28rem));

/* The first screen can't have both its introduction and "Carry on". */
@custom-variant narrow-cage (@container (max-width: 560px));

/* The list of levels can't share a row with its two buttons. */
@custom-variant narrower-cage (@container (max-width: 29rem));

/* The three crews, or the four standings, only fit in a row in smaller type. */
@custom-variant narrowest-cage (@container (max-width: 22rem));

/* The logbook goes by its own width. Its five columns shrink twice, so as never to scroll sideways. */
@custom-variant narrow-logbook (@container (max-width: 23rem));
@custom-variant narrowest-logbook (@container (max-width: 20rem));
