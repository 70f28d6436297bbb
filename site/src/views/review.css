.review {
  display: grid;
  grid-template-columns: minmax(0, 1fr);
  gap: 1.2em;
  width: min(100% - 1.5em, 66em);
  margin: 1.5em auto 2.5em;
  padding: 2em min(3em, 4vw);
  background: var(--paper);
  box-shadow: inset 0 0 0 .4em var(--paper), inset 0 0 0 .55em #d9a441, .5em .8em 1.5em #0008;
}

header { display: grid; justify-items: center; gap: 1.1em; text-align: center }
.verdict { padding: 0 .4em; border: .12em double; border-radius: .15em; outline: none; color: var(--no); font: 900 clamp(1.9em, 7.5vw, 3.8em)/1.3 var(--font-heading); text-transform: uppercase; rotate: -2.5deg; animation: pronounce .35s .3s ease-in backwards }
.legend, .kept_on { color: var(--yes) }
.finding { max-width: 36em; font: italic 1.3em/1.3 var(--font-heading); text-wrap: balance }

.figures { display: flex; flex-wrap: wrap; justify-content: center; gap: .6em 3em; margin: 0; text-align: center }
.figures dt { color: var(--faded); font-size: .9em }
.figures dd { margin: 0; font: 700 1.9em/1.1 var(--font-heading) }

.group-photo { padding: .9em .8em .6em; border: .4em solid #8a5636; background: #d7eadd }
.again { display: flex; flex-wrap: wrap; align-items: center; justify-content: center; gap: 1em 2em }
.review :global(.link-hint) { text-align: center }
.review :global(:is(table, thead, tbody, tr, th, td)) { background-color: var(--paper) }
.review :global(td) { white-space: normal }
h3 { margin-top: .6em; font: 700 1.5em var(--font-heading) }

@media (width < 1000px) { /* narrow */
  .review { padding: 1.5em; font-size: max(1em, 14px) }
  .figures { display: grid; grid-template-columns: 1fr 1fr; gap: .6em }
}

@keyframes pronounce { from { scale: 3; rotate: -15deg; opacity: 0 } }
