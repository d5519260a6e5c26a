.note { flex-basis: 100%; min-width: 0; overflow-wrap: anywhere }
