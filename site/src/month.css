h2 { min-width: 8.5rem; text-align: center }
.month { display: grid; grid-template-columns: repeat(7, minmax(0, 1fr)); gap: 0.3rem }
.weekday { color: var(--muted-foreground); font-size: 0.8rem; text-align: center }

.day {
  display: grid;
  place-content: center;
  justify-items: center;
  gap: 0.1rem;
  height: clamp(3rem, 7vw, 4rem);
  border-radius: 0.6rem;
  background: var(--day-fill);
  color: var(--day-ink);
  font-weight: 600;
}

.day:hover:enabled { box-shadow: inset 0 0 0 2px var(--border) }
.day:disabled { opacity: 0.4 }
.day[aria-current]:enabled { box-shadow: inset 0 0 0 2px var(--primary) }
