.interviewer { display: grid; gap: 0.4rem; padding-bottom: 0.8rem; border-bottom: 1px solid var(--border); }
.face { margin-inline-end: 0.35rem; }
.alert { overflow-wrap: anywhere; }
