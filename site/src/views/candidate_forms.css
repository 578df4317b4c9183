.reasons { display: grid; grid-template-columns: repeat(auto-fit, minmax(12rem, 1fr)); gap: 1rem; }
.side { display: grid; align-content: start; gap: 0.4rem; }
