.losses { display: grid; grid-template-columns: repeat(auto-fit, minmax(min(16rem, 100%), 1fr)); gap: 0.9rem; }
header { display: grid; grid-template-columns: 1fr auto; align-items: baseline; }
h3, .rate { margin: 0; font: 700 1.2rem var(--font-heading); }
.worst { border-color: var(--destructive); }
.worst .rate { color: var(--destructive); }
.tally { grid-column: 1 / -1; margin: 0.15rem 0 0; color: var(--muted-foreground); font-size: 0.85rem; }

.reason { display: flex; flex-wrap: wrap; gap: 0.15rem 0.9rem; padding-top: 0.6rem; border-top: 1px solid var(--border); }
.reason p { display: flex; align-items: baseline; justify-content: space-between; width: 100%; margin: 0; }
.reason small { color: var(--muted-foreground); }
