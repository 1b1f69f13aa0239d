.singer-row { display: flex; flex: 1; align-items: center; justify-content: space-between; min-height: 2rem }
.singer { display: flex; align-items: center; gap: 0.5rem; overflow-wrap: anywhere }
.hand-on { flex: none; margin-inline-start: auto }
