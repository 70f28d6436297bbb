.memo {
  display: flex;
  gap: 2em;
  width: min(100% - 2em, 72em);
  margin: 1.6em auto;
  padding: 1.5em 2em;
  background: var(--paper);
  box-shadow: 0 .5em 1em #0007;
  line-height: 1.35;
  rotate: -.4deg;
}

.message { flex: 1; display: grid; grid-template-columns: minmax(0, 1fr); align-content: start; gap: .7em }
h2 { font: 700 2.2em/1.05 var(--font-heading) }
.apology { color: var(--no); font-weight: 700 }
.appeals { color: var(--appeal); font-weight: 700 }
.advice { font-size: 1.05em }
.postscript { font: italic 1.1em var(--font-heading) }

.steps { display: grid; grid-template-columns: repeat(3, 1fr); gap: 1.4em; margin: .3em 0; padding: 0; list-style: none; counter-reset: step }
.steps li { margin: 0; counter-increment: step }
.steps b { display: flex; align-items: center; gap: .4em; margin-bottom: .25em; font: 700 1.35em var(--font-heading) }
.steps b::before { content: counter(step); width: 1.4em; border-radius: 50%; background: var(--wine); color: var(--paper); line-height: 1.4; text-align: center }

.orders { display: grid; align-content: center; gap: .9em; width: 17em; padding-left: 2em; border-left: 2px dashed #cdb99b; text-align: center }
.orders b { display: block; font: 700 1.6em/1.1 var(--font-heading) }
.paces { display: flex; border: 1.5px solid; border-radius: .45em }
.paces button { flex: 1; justify-content: center; padding: .45em 0; border-radius: .3em; font: 700 .9em var(--font-sans); text-align: center }
.paces [aria-pressed=true] { background: var(--ink); color: var(--paper) }

@media (width < 1000px) { /* narrow */
  .memo { flex-direction: column; gap: 1em; width: calc(100% - 1.2em); margin: 1em auto; padding: 1.1em; font-size: 1.1em; rotate: none }
  h2 { font-size: 1.7em }
  .steps { grid-template-columns: 1fr; gap: .6em }
  .orders { display: contents }
  .brass { position: sticky; bottom: .8em }
  .orders b { display: inline; margin: 0 .15em; font-size: 1.4em }
}
