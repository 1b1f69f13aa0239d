/* drift_chart.stet sets --verse-width, --end-width and the two --paired sizes, from chart_scale.stet. */
.chart { display: grid; grid-template-columns: auto minmax(0, 1fr); gap: 0.4rem 0.6rem; color: var(--muted-foreground); font-size: 0.85rem }
.pitches { display: grid; grid-auto-rows: 1fr; align-items: center; min-height: clamp(15rem, 26vw, 20rem); text-align: right }
.plot { position: relative }
svg { position: absolute; width: 100%; height: 100%; border-radius: 6px }
.verses { display: grid; grid-column: 2; grid-template-columns: repeat(8, minmax(0, var(--verse-width))) minmax(0, var(--end-width)); text-align: center }

line, polyline { vector-effect: non-scaling-stroke }
line { stroke: #ffffff1c }
.true-note { stroke: var(--gold); stroke-dasharray: 3 5 }
polyline { fill: none; stroke: var(--voice); stroke-width: 3; stroke-linejoin: round; transition: opacity 0.2s }
/* A large ring's lines lie close together, so they're finer. */
.crowded polyline { stroke-width: 1.75 }
/* Each pitch gets a taller row then, and also if it may have to hold a diamond and the marks under it. */
.crowded .pitches, .tall .pitches { grid-auto-rows: minmax(3.6rem, 1fr) }
.dimmed { opacity: 0.13 }
.playing { fill: #f2c87933 }
.band { fill: #7fd6e824; background: #7fd6e855 }
.unison { fill: #ff7a9c29; background: #ff7a9c66 }

.key { max-width: none; justify-content: center; column-gap: 1.4rem; font-size: 0.85rem }
.key span { display: flex; align-items: center; gap: 0.45rem }
i { width: 0.85rem; height: 0.85rem; border-radius: 2px }
.fork-mark { rotate: 45deg; border: 2px solid #fff; background: var(--voice, transparent) }
.chosen { height: 3px; background: #fff }
.sung-for { width: 0.7rem; height: 0.7rem; border: 2px solid var(--voice, #fff); border-radius: 50%; background: var(--deep) }
.passed-over {
  --bar: linear-gradient(var(--voice, #fff) 0 0) center no-repeat;
  rotate: 45deg;
  background: var(--bar), var(--bar);
  background-size: 100% 3px, 3px 100%;
  filter: drop-shadow(0 0 1px var(--deep)) drop-shadow(0 0 1px var(--deep));
}

.plot i { position: absolute; translate: -50% -50% }
.plot .under-fork { margin-top: 1rem }

/* Two diamonds in one verse have half of it each, so on a narrow plot they close up and shrink. */
.plot .first, .plot .second { --shift: min(0.75rem, var(--paired-shift)); width: min(0.85rem, var(--paired-width)); height: auto; aspect-ratio: 1 }
.plot .first { margin-left: calc(-1 * var(--shift)) }
.plot .second { margin-left: var(--shift) }
