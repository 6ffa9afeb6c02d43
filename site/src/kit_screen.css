.profile { max-width: none }
.weekdays { gap: 0.75rem 1.5rem }
.weekdays label { column-gap: 0.35rem }
