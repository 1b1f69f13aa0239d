.away-notice { display: flex; flex-wrap: wrap; align-items: center; justify-content: space-between; gap: 0.75rem }
.step-away { flex-wrap: nowrap }
.step-away button { flex: none }
p { margin: 0 }
