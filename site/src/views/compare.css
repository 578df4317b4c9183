.tile { display: grid; min-width: 4.5rem; }
.tile > :global(span) { font-size: 0.8rem; line-height: 1.7rem; }
