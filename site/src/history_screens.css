.shelf { display: flex; flex-wrap: wrap; gap: 0.75rem; padding: 0 }
.shelf li { margin: 0; gap: 0.75rem }
.shelf strong { display: block; font-size: 1.15rem }
.shelf :global(svg) { width: 2rem; height: 2rem; color: #d97706 }
.row-link { color: var(--primary-text); font-weight: 600 }

/* In a phone's cards, names that don't fit beside their label go under it. */
@media (width < 30rem) {
  :global(td):has(.holds-name) { display: flex; flex-wrap: wrap; column-gap: 0.5rem; padding-inline-start: 0 }
  :global(td):has(.holds-name)::before { margin-inline-start: 0 }
}
