.depths { justify-content: space-between; align-content: space-between }
.lyric { margin-top: 0.4rem; color: var(--foreground); font: italic clamp(1.15rem, 2.6vw, 1.7rem) var(--font-heading) }

@media (prefers-reduced-motion: no-preference) { .lyric { animation: surface 0.9s ease-out } }
@keyframes surface { from { opacity: 0; translate: 0 0.8rem } }
