.change { font-size: var(--change, 1em) }
.gain { color: var(--yes) }
.loss { color: var(--no) }
