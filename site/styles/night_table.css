/* The table of each compared night's figures. */
#night-table td:is(.first, .second) { color: var(--adult); }
