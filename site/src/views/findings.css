h3 { margin: 0; font: 700 1.2rem var(--font-heading); }
.lead { margin: 0.15rem 0 0.7rem; color: var(--muted-foreground); font-size: 0.85rem; }

.skill, .scorecard { padding: 0.6rem 0; border-top: 1px solid var(--border); overflow-wrap: anywhere; }
.skill { display: grid; gap: 0.3rem; }
.verdict {
  --scale-width: 6rem;
  display: grid;
  grid-template-columns: minmax(0, 1fr) auto 4.2rem;
  align-items: center;
  gap: 0.75rem;
}
h4 { margin: 0; font-size: 0.92rem; }
h4 small { color: var(--muted-foreground); font-weight: 400; }

.opinion { display: flex; gap: 0.55rem; margin: 0; font-size: 0.83rem; }
.opinion b { flex: none; color: var(--tone); }
.opinion q { color: var(--muted-foreground); }

.scorecard { display: flex; align-items: start; gap: 0.5rem; }
.scorecard > button { margin-top: 0.3rem; }
.scorecard small { display: block; color: var(--muted-foreground); }
details { flex: 1; min-width: 0; margin: 0; padding: 0; border: 0; }
summary { padding: 0; font-weight: 400; }
dl { display: block; margin: 0; font-size: 0.83rem; }
dt { margin-top: 0.5rem; color: inherit; font-weight: 600; }
dd { margin: 0; color: var(--muted-foreground); }
