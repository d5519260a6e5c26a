.card { --gap: 0.6rem }
.chart-row { display: grid; grid-template-columns: 6rem 1fr; align-items: center; gap: 0.2rem 0.5rem }
.chart-row strong { overflow: hidden; text-overflow: ellipsis; white-space: nowrap }
.track { display: grid; grid-auto-flow: column; grid-auto-columns: minmax(0, 1fr); gap: 2px }
.cell { height: 1.75rem; border-radius: 0.25rem; background: var(--day-fill) }
.date { display: grid; justify-items: center; color: var(--muted-foreground); font-size: 0.8rem }
.date.monday { color: var(--foreground); font-weight: 700 }

.legend { display: flex; gap: 0.3rem; font-size: 0.8rem }
.legend span { padding: 0.1rem 0.5rem; border-radius: 0.3rem; background: var(--day-fill); color: var(--day-ink) }

@media (width < 45rem) {
  .chart-row { grid-template-columns: 1fr }
  .date:not(.monday) { visibility: hidden }
}
