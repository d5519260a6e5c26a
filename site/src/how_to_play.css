details { padding-block: 0.5rem }
summary { font-weight: 600 }
ol { --gap: 0.5rem; padding-inline-start: 1.25rem; list-style: decimal }
li { margin: 0 }
