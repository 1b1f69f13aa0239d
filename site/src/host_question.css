.question { display: flex; flex-wrap: wrap; align-items: center; justify-content: space-between; gap: 0.75rem; overflow-wrap: anywhere }
