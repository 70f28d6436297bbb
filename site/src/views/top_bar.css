.top-bar { display: flex; align-items: center; gap: .3em 1.6em; min-height: 3.1em; padding: 0 1.3em; border-bottom: 2px solid #d9a441; background: #2b150d; color: #f3e2c3; white-space: nowrap }
h1 { color: var(--gold); font: 700 1.55em var(--font-heading) }
h1 i { font-weight: 400 }

.days { display: flex; gap: .15em; margin: 0 auto 0 0; padding: 0; font-size: .85em; list-style: none }
.days li { margin: 0; padding: .2em .6em; border-radius: 1em; color: #c4a88a }
.days .past { text-decoration: line-through }
.days [aria-current=date] { background: var(--paper); color: var(--ink); font-weight: 700 }

.standing b { color: #9fe0a8; font-size: 1.2em }
.short b { color: #ffb199 }
.meter { display: inline-block; width: 6em; height: .65em; margin-left: .6em; overflow: hidden; border-radius: 1em; background: #fff3 }
.meter span { display: block; height: 100%; background: var(--gold); transition: width .8s }

.tools { display: flex; gap: .5em }
.tools button { display: flex; align-items: center; gap: .35em; height: 2.1em; padding: 0 .7em; border: 1.5px solid #8a6a4c; border-radius: .45em; background: none; color: inherit; font: inherit }
.tools button:hover { background: #fff2 }

@media (width < 1000px) { /* narrow */
  .top-bar { flex-wrap: wrap; gap: .1em 1em; padding: .35em .6em }
  h1 { flex: 1 0 55% }
  .days, .standing { order: 1 }
  .days li:not([aria-current=date]) { display: none }
}

/* While the boxes are out, a phone can spare only one line for this. */
@media (width < 1000px) and (height < 900px) { /* phone */
  .at-work { flex-wrap: nowrap; gap: .7em; min-height: 0; padding-block: .2em }
  .at-work h1 { flex: none }
  .at-work .tools { order: 2 }
}

@media (width < 560px) and (height < 900px) { /* upright phone */
  .at-work h1, .at-work .meter { display: none }
}
