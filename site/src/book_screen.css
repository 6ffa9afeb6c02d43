.period { max-width: 26rem }
h2 { overflow-wrap: anywhere }
.total { font-variant-numeric: tabular-nums }
