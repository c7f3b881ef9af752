/* Stet's notice about an entry that doesn't read comes as its box is left. It mustn't take the press from a control that it covers. */
.still ~ :global(#notices:not(:active)), .still ~ :global(#notices:not(:active) *) { pointer-events: none }
