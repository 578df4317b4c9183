header { display: flex; flex-wrap: wrap; align-items: center; justify-content: space-between; gap: 0.5rem 1rem; }
select { width: auto; max-width: 100%; }
h3 { margin: 0 0 0.5rem; font: 700 1.1rem var(--font-heading); }
p { margin: 0; overflow-wrap: anywhere; }

.bookings { display: grid; grid-template-columns: repeat(auto-fill, minmax(min(25rem, 100%), 1fr)); gap: 0.7rem; }
.waiting { max-width: 30rem; }
.waiting button { max-width: 100%; overflow-wrap: anywhere; text-align: start; white-space: normal; }
