input, small { flex-basis: 100%; min-width: 0; }
input { color: var(--lichen); text-overflow: ellipsis; }
small { order: 1; color: var(--gold); }
