p { margin: 0.75rem 0; }
b { color: var(--cream); }
