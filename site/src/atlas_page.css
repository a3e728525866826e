.intro { padding: 1rem 1.25rem 0; }
.route { padding: 0.6rem 1.25rem 0.75rem; border-top: 1px solid var(--border); outline: none; background: var(--muted); }
.route p { margin: 0.2rem 0 0; }
ol { margin: 0 -0.6rem; padding: 0; list-style: none; }
li { margin: 0; }
