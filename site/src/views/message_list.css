/* The list moves into whichever dialog is open, so that dialog can set --messages-top. */
.message-list {
  --top: var(--messages-top, 1rem);

  /* In any other corner, a message would cover Undo, an editor's buttons or the wind's. */
  --toasts-inset: var(--top) auto auto 1rem;

  /* What doesn't fit in the window scrolls. Only !important beats the widget's inline max-height. */
  max-height: calc(100dvh - var(--top) - 0.5rem) !important;
  overflow-y: auto;

  /* Scrolling would clip each message's own shadow, so the list casts it. */
  filter: drop-shadow(0 5px 7px rgb(0 0 0 / 0.11));
}

/* Over the calendar and the lists, the wind's bar sticks to the top of the window. A short window
   has no room below it, and a dialog covers it anyway. */
@media (height >= 30rem) {
  .message-list:has(.below-figures):not(:global(dialog) *) { --top: 14rem }
}

.message-list :global(.toast) { box-shadow: none; white-space: pre-line; overflow-wrap: anywhere }

/* Scrolling stops at a whole pixel, which could shave the last one's edge. */
.message-list :global(.toast:last-child) { margin-bottom: 1px }
