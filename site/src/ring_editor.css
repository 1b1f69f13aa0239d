.singer-row { display: flex; flex: 1; align-items: center; justify-content: space-between; gap: 0.4rem; min-height: 2rem }
.singer { display: flex; flex-wrap: wrap; align-items: center; gap: 0.15rem 0.5rem; overflow-wrap: anywhere }
.hand-on { flex: none; margin-inline-start: auto }
