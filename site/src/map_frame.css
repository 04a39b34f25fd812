/* The zoom buttons stand in the sea, where they hide no depth. */
div :global(.zoomable-buttons) { inset: auto auto 6px 6px; flex-direction: column }

/* A drag on a map that's zoomed in pans it, so this leaves room around it to scroll the page by. */
.cramped { max-height: 55vh; margin-bottom: 3rem }

/* Once the sea can be panned away, the buttons go under the drawing. */
.cramped :global(.zoomable-buttons) { bottom: -2.6rem; flex-direction: row }
