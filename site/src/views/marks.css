.marks { display: flex; gap: .2em; font-weight: 700; line-height: 1.2; white-space: nowrap }
.mark { padding: 0 .35em; border-radius: .3em; color: #fff; text-align: center }
.appeal { background: var(--appeal) }
.good { background: var(--yes) }
.bad { background: var(--no) }
