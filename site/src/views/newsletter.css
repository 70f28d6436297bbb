.newsletter {
  width: min(100% - 1.5em, 66em);
  margin: 1.5em auto 2.5em;
  padding: 1.2em 2.2em 0;
  background: #f8f0dc;
  box-shadow: .3em .3em 0 #d9cbab, .5em .8em 1.5em #0008;
  font: max(1.05em, 15px)/1.3 var(--font-heading);
  animation: deliver .6s ease-out;
}

h2 { font: 900 clamp(2.2em, 8vw, 3.8em)/1.15 var(--font-heading); text-align: center; outline: none }
.dateline { display: flex; justify-content: space-between; padding: .25em 0; border-top: 4px double; border-bottom: 1px solid; font-size: .85em; font-style: italic }

.front { display: flex; align-items: center; gap: 1.5em; padding: 1em 0 }
.headline { flex: 1; font: 900 2.4em/1.02 var(--font-heading); text-wrap: balance }
.photo {
  display: flex;
  align-items: end;
  justify-content: center;
  min-width: 13em;
  max-width: 20em;
  height: 8.5em;
  padding: 0 .9em;
  overflow: hidden;
  border: 2px solid;
  background: radial-gradient(#341a1040 1px, #0000 1.5px) 0 0 / 5px 5px, #ecdfc0;
  filter: sepia(.35);
}
.photo span { position: relative; flex: 0 1 7.5em; min-width: 0; --portrait: 100%; --chocolate: 48% }
.photo :global(.chocolate) { position: absolute; bottom: 0; left: 58% }
.totals { display: flex; gap: 0; margin: 0; border: 2px solid; text-align: center }
.totals div { flex: 1; padding: .5em .8em }
.totals div + div { border-left: 1px solid }
.totals dt { color: inherit; font-size: .85em; white-space: nowrap }
.totals dd { margin: 0; font-size: 2em; line-height: 1.1 }

.tomorrow { margin-bottom: 1em; padding: .5em .7em; border: 2px solid var(--appeal); background: var(--appeal-paper) }

.pages { display: grid; grid-template-columns: 1fr 1fr; gap: 0 2.4em }
section h3 { display: flex; align-items: baseline; justify-content: space-between; padding: .25em 0; border-top: 3px solid; border-bottom: 1px solid; font: 900 1.25em var(--font-heading) }
section h3:not(:first-child) { margin-top: 1em }
h4 { margin: .7em 0 .2em; font: 900 1.05em var(--font-heading) }
small { display: block; color: var(--faded); font: .78rem/1.4 var(--font-sans) }
.item { display: flex; align-items: center; gap: .7em; padding: .4em 0; border-bottom: 1px dotted #a8957a; --change: 1.2em; --chocolate: 3em; --portrait: 2.7em }
.item p { flex: 1 }
.kicker { display: block; color: var(--wine); font: 700 .72em/1.5 var(--font-sans); letter-spacing: .08em; text-transform: uppercase }
.clash { margin: .5em 0; padding: .6em .7em; border: 2px solid var(--no); background: #f9e0cf }
.quote q { font-style: italic }
.box-heading { display: flex; align-items: baseline; gap: 1em }
.box-heading :global(.imprint) { font-size: .75em }

footer { position: sticky; bottom: 0; padding: 1.2em 0 1em; background: linear-gradient(#f8f0dc00, #f8f0dc 45%); text-align: center; pointer-events: none }
footer button { pointer-events: auto }

@media (width < 1000px) { /* narrow */
  .newsletter { margin-top: .8em; padding: .8em 1em 0 }
  .dateline { justify-content: center }
  .dateline span + span { display: none }
  .front { flex-direction: column; align-items: stretch; gap: .8em; text-align: center }
  .photo { max-width: none; height: 7.5em }
  .headline { font-size: 1.8em }
  .pages { grid-template-columns: 1fr; gap: 1.2em }
}

@keyframes deliver { from { scale: .2; rotate: -200deg; opacity: 0 } }
