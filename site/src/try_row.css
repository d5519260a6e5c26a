.note { flex-basis: 100%; min-width: 0 }
