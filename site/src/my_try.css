.my-try { display: grid; gap: 0.75rem; max-width: none }

.strip { display: flex; flex-wrap: wrap; gap: 0.35rem; margin: 0; padding: 0; list-style: none }

.strip li {
  display: grid;
  flex: 1;
  justify-items: center;
  margin: 0;
  padding: 0.5rem;
  border-radius: 0.6rem;
  background: var(--day-fill);
  color: var(--day-ink);
  white-space: nowrap;
}

/* The days that don't count are striped, like tape across a doorway. */
.strip li:not(.marked-no) {
  flex-grow: 1.6;
  background-image: repeating-linear-gradient(135deg, #fff3 0 0.5rem, #0000 0.5rem 1rem);
}

.strip strong { display: flex; align-items: center; gap: 0.3rem }
.strip small { color: inherit }
.strip .gone { opacity: 0.45; text-decoration: line-through }
.strip [aria-current] { box-shadow: inset 0 0 0 2px var(--primary) }
