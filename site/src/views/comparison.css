.total { font-weight: 650; }
.part { color: var(--muted-foreground); }
:global(:is(td, th):first-child) > .part { display: block; padding-inline-start: 12px; }

/* Names and units wrap before a column is pushed off a phone's screen. */
.comparison :global(:is(td, th)) { white-space: normal; }
.stacked :global(td) { flex-basis: 100%; }
