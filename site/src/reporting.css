textarea { min-height: 0; width: 100% }
button { min-height: 2.75rem }
button:not(.small) { padding-inline: 1.1rem }
button.small { align-self: center; min-width: 2.75rem }
