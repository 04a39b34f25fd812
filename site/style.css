@import "stet/look";

/* The build works out the page's colors from this one, which is a sea chart's deep blue. */
@palette { color: #14608f; gray: cool }

:root {
  --radius: 0.5rem;
  --font-heading: "Iowan Old Style", Charter, Georgia, serif;
  --doubt: light-dark(#a85400, #f5b155);
  --doubt-fill: light-dark(#fbdfb0, #5a3b10);
  --water: light-dark(#cde6f5, #17405c);
  --seabed: light-dark(#e9dfc8, #3a3529);
  --hatching: repeating-linear-gradient(135deg, var(--doubt) 0 2px, var(--doubt-fill) 2px 8px);
}

/* Signing in */
.sign-in { width: min(26rem, 100% - 2rem); margin: 12vh auto 0 }
.sign-in hgroup svg { width: 2.5rem; height: 2.5rem; color: var(--primary-text) }
.signed-out { visibility: hidden }
.sign-in-again { width: 28rem; border: 0; background: none; box-shadow: none }
.sign-in-again[open] { display: grid; gap: 1rem }
.sign-in-again > .row { order: -1 }
.sign-in-again > .sign-in { width: 100%; margin: 0 }
.sign-in-again::backdrop { background: var(--background) }

.alert, .narrow > form.card { max-width: none }
.card h3 { font-size: 1.1rem }

/* A name may be one word of 40 wide letters. It goes on several lines, and is never cut off. */
main, dialog, [popover] { overflow-wrap: anywhere }
.channel-tree .tree-row { height: auto; min-height: 1.75rem }
.channel-tree .tree-text { min-width: 10rem; white-space: normal }
.channel-tree .tree-text > :is(svg, small) { flex: none }
.table-choices label { white-space: normal }
.data-table td.wrap { min-width: 0 }
.data-table .badges { flex-wrap: wrap }
:is(.berths-beyond, .berth-preview) li { flex-wrap: wrap; justify-content: end; row-gap: 0.25rem }
:is(.berths-beyond, .berth-preview) li > div { flex-basis: 7rem }

/* A name among the figures takes the room that it needs, up to a whole row. */
.stats:has(> .named) { display: flex; flex-wrap: wrap }
.stats:has(> .named) > div { flex: 1 1 0; min-width: 9rem }
.stats:has(> .named) > .named { flex-basis: auto }

/* The bar */
.me { display: flex; align-items: center; gap: 0.5rem; color: inherit; text-decoration: none; line-height: 1.2 }
.me small { display: block; color: var(--muted-foreground) }

/* On a phone that's on its side, the links only fit without their icons and the person's name. */
@media (48rem <= width < 64rem) {
  .shell > header > nav svg, .me .wide-only { display: none }
}

/* The warning that the page has lost the server stays just under the bar, and all else keeps clear of it. */
.out-of-date { position: sticky; top: 3.25rem; z-index: 5; justify-content: center; margin: 0; border-radius: 0 }
.out-of-date ~ main :is(.planner, .channel > aside) { top: 7rem }
.out-of-date ~ dialog, .out-of-date ~ * dialog { top: 8rem; max-height: calc(100dvh - 9rem) }

/* Forms */
.field { display: grid; gap: 0.25rem }
footer > .remove { margin-inline-end: auto }
input.needed { width: 10rem }
input.depth { max-width: 8rem }

/* The channel's tree and one stretch. A phone shows one of them at a time. */
.channel { display: grid; grid-template-columns: 19rem minmax(0, 1fr); gap: 2.5rem; align-items: start; width: 100%; max-width: 75rem; margin-inline: auto; padding: 2rem }
.channel > aside { position: sticky; top: 5rem }
.channel article > h2 { margin-top: 1rem }
.channel-tree { max-height: calc(100dvh - 12rem) }
.channel-tree .end { margin-inline-start: auto }

@media (width < 48rem) {
  .channel { display: block; padding: 1rem }
  .channel.has-stretch > aside, .channel:not(.has-stretch) > article { display: none }
}

/* A place's name is a link nearly everywhere, so it only looks like one under the pointer. */
:is(h3, .stakes, .berths-beyond, .profile) a { color: inherit; text-decoration: none }
:is(h3, .stakes, .berths-beyond, .profile) a:hover { color: var(--primary-text); text-decoration: underline }

/* Two links that switch between views of one screen */
.switch { display: flex; padding: 3px; border-radius: var(--radius); background: var(--muted) }
.switch a { padding: 0.3rem 0.9rem; border-radius: calc(var(--radius) - 2px); color: var(--muted-foreground); text-decoration: none }
.switch a[aria-current] { background: var(--card); color: var(--foreground); font-weight: 600 }

/* What a berth's name takes over from a column that's turned off */
.stand-in { margin-top: 0.2rem; font-weight: 400 }

/* Reports */
.cards { display: grid; gap: 0.75rem; margin: 0; padding: 0; list-style: none }
.cards:empty { display: none }
.figures { display: flex; gap: 1.5rem; margin: 0 }
.figures dt { font-size: 0.8rem; color: var(--muted-foreground) }
.figures dd { margin: 0; font-size: 1.15rem; font-weight: 600; font-variant-numeric: tabular-nums; white-space: nowrap }
.report { display: flex; flex-wrap: wrap; align-items: start; gap: 0.75rem 2rem }
.report > .stack { flex: 1 1 18rem; min-width: 0; --gap: 0.35rem }
.report > footer { flex-basis: 100%; margin: 0 }
.report .figures > div { min-width: 3.75rem }
.remarks { white-space: pre-line }
.doubt dd:not(.muted) { color: var(--doubt) }
.badges { --gap: 0.35rem; display: inline-flex }
.assess { display: flex; flex-wrap: wrap; align-items: center; gap: 0.5rem; flex: 1 1 auto; max-width: none }
.assess > label { display: flex; align-items: center; gap: 0.5rem; white-space: nowrap }
.assess input { width: 5rem }
.assess > :is(.field-error, .form-error) { flex-basis: 100%; order: 1 }
.change { font-variant-numeric: tabular-nums; white-space: nowrap }
.survey { align-items: start; --gap: 2rem }
.survey > .stack { --gap: 0.5rem }
.survey h2:not(:first-child) { margin-top: 1rem }

/* Ships */
.ship-preview li { flex-wrap: wrap }
.ship-preview li > div { flex-basis: 12rem }
.call .row { --gap: 0.35rem 0.5rem }

/* The ranking */
.requests { display: flex; flex-wrap: wrap; align-items: start; gap: 0.75rem 1.25rem }
.requests > ol { flex: 999 1 36rem; min-width: 0 }
.planner { flex: 1 1 19rem; position: sticky; top: 4.5rem; --gap: 0.75rem }
.planner .choices { display: grid; gap: 0.5rem }
.shoal { display: grid; grid-template-columns: auto minmax(0, 1fr); gap: 1rem; align-items: start }
.shoal > .stack { --gap: 0.6rem }
.shoal header { display: flex; flex-wrap: wrap; align-items: center; gap: 0.5rem 1.5rem }
.shoal header > div { flex: 1 1 14rem; display: grid; justify-items: start; gap: 0.15rem }
.shoal h3 { margin: 0 }
.shoal .figures > div { min-width: 5rem }
.shoal details { border: 0; padding: 0 }
.shoal summary { padding: 0; font-size: 0.875rem; font-weight: 400; color: var(--muted-foreground) }
.place {
  display: grid; place-items: center; width: 2.25rem; height: 2.25rem; border-radius: 50%;
  background: var(--doubt); color: var(--background); font-weight: 700; font-size: 1.1rem;
}
.idle .place { background: var(--muted); color: var(--muted-foreground) }
.reduced { color: var(--doubt) }
.stakes { margin: 0; padding: 0; list-style: none }
.stakes:empty { display: none }
.stakes li { display: flex; align-items: baseline; gap: 0 0.6rem; padding: 0.35rem 0; border-top: 1px solid var(--border) }
.held { padding: 0 0.75rem; border-radius: var(--radius); background: color-mix(in srgb, var(--doubt-fill) 40%, transparent) }
:is(.held, .let-in) li { flex-wrap: wrap }
.held li:first-child { border-top: 0 }
.stakes .change { margin-inline-start: auto }

@media (width < 36rem) {
  .shoal { gap: 0.75rem }
  .stakes li { flex-wrap: wrap }
  .stakes small { order: 1; flex-basis: 100% }
  .log li { flex-wrap: wrap; row-gap: 0 }
  .log li > div { flex-basis: 80% }
  .log li > small { margin-inline-start: auto }
}
