.bench {
  display: grid;
  grid-template-columns: repeat(3, minmax(0, 1fr));
  gap: 1.3em;
  padding: 1em 1.3em;
}

.box {
  position: relative;
  display: flex;
  flex-direction: column;
  gap: .45em;
  min-height: 22.4em;
  padding: .6em;
  border-radius: .7em;
  background: var(--wine);
  box-shadow: inset 0 0 0 2px #d9a441, 0 .35em 0 #4c0f1a, 0 .7em .9em #0006;
}
.targeted { outline: .3em solid var(--gold); outline-offset: .15em }

.pack {
  display: flex;
  align-items: center;
  gap: .6em;
  justify-content: start;
  height: 2.9em;
  padding: 0 .5em;
  border-radius: .45em;
  background: var(--gold);
  color: var(--ink);
  font: inherit;
  line-height: 1.15;
  text-align: start;
}
.pack:enabled:hover { background: #ffd772 }
.pack:disabled { background: #0003; color: #e8c3b0; opacity: 1 }
.numeral { flex: none; width: 1.5em; border: 2px solid; border-radius: .3em; font: 700 1.25em/1.3 var(--font-heading); text-align: center }
.forecast { min-width: 0; overflow: hidden; text-overflow: ellipsis; white-space: nowrap }
.forecast b { display: block }
.forecast small { display: inline; font-size: .85em; font-weight: 700 }
.forecast .bad { color: #961a15 }
.forecast .good { color: #14532f }

.tray { flex: 1; display: grid; grid-template: 1fr 1fr / repeat(2, minmax(0, 1fr)); gap: .35em; margin: 0; padding: .35em; border-radius: .45em; background: #3a0d15; list-style: none }
.tray li { min-height: 5.2em; margin: 0; border-radius: .4em }
.gap { background: radial-gradient(closest-side, #2a080e 78%, #0000 80%) center / 4.4em 4.4em no-repeat, #4b141e }

.cell { position: relative; display: flex; align-items: center; gap: .35em; padding: .2em .3em; background: var(--paper); line-height: 1.15; animation: land .25s ease-out }
.on-appeal { background: var(--appeal-paper) }
.cell :global(.marks) { position: absolute; top: -.5em; right: .3em; font-size: .8em }
.nest { flex: none; display: grid; justify-items: center; gap: .3em; width: 3.7em; --chocolate: 3.5em }
.nest :global(.resource) { font-size: .68em; white-space: normal }
.label { display: grid; min-width: 0; font-size: .8em }
.label b { font: 700 1.15em/1 var(--font-heading) }
.sender, .side { color: var(--faded); white-space: nowrap }
.lit { justify-self: start; margin-left: -.2em; padding: 0 .2em; border-radius: .25em; background: #ffe08a; color: var(--ink) }
.offended { color: var(--no); font-weight: 700 }
.inspired { color: var(--yes); font-weight: 700 }
.put-back { position: absolute; left: -.1em; top: -.1em; display: grid; place-items: center; width: 1.55em; height: 1.55em; padding: 0; border-radius: .4em 0; background: #e9dcc6; box-shadow: 0 0 0 1.5px var(--ink); font: inherit }
.put-back:hover { background: var(--gold) }

/* A tooltip may lie over the Pack button, and mustn't take its click. */
:global(.tip) { pointer-events: none }
.cell :global(.wording) { width: max-content; min-width: 0; padding: 0; border: 0; border-radius: .4em; background: var(--ink); color: var(--paper); box-shadow: 0 0 0 1.5px var(--gold) }
.cell p { padding: .15em .5em; font: 700 1.1em/1.2 var(--font-heading) }

@media (width < 1000px) { /* narrow */
  /* The boxes take what's left of the window, so that their stamps are in sight with the belt. */
  .bench { flex: 1; gap: .4em; padding: .6em .4em 1em }
  .box { gap: .35em; min-height: 0; padding: .35em }
  .pack { gap: .35em; height: 4.4em; padding: 0 .3em }
  .numeral { width: 1.2em }
  .forecast { max-height: 100%; white-space: normal }
  .forecast small { display: block; font-size: .8em; line-height: 1.1 }
  .topic { display: none }
  .tray { contain: size; min-height: 5em; overflow: hidden auto; scrollbar-width: thin; grid-template: repeat(4, minmax(min-content, 1fr)) / minmax(0, 1fr); gap: .2em; padding: .2em }
  .tray li { min-height: 0 }
  .tray .gap { background-size: 2.6em 2.6em }
  .cell { gap: .15em; padding: .15em }
  .nest { width: 2.5em; gap: .1em; --chocolate: 2.4em }
  .nest :global(.resource) { flex-direction: column; gap: 0; padding: .1em; font-size: .62em; text-align: center }
  .sender { white-space: normal }
  .side :global(svg) { display: none }

  /* There's no room for another line, so the marks run down the cell's edge. */
  .cell :global(.marks) { position: static; flex: none; flex-direction: column-reverse; justify-content: start; align-self: stretch; gap: 0; width: 1.25em; margin-left: auto; font-size: .74em }
  .cell :global(.mark) { padding: .2em 0 }
  .cell :global(.mark.appeal) { flex: 1; padding: 0; writing-mode: vertical-rl; rotate: 180deg }
}

/* On a phone, a request's words get the cell's whole width, and its pictures go in the corners. */
@media (width < 1000px) and (height < 900px) { /* phone */
  .bench { gap: .3em; padding: .3em .3em .5em }
  .box { gap: .25em; padding: .3em }
  .pack { position: relative; height: 3.8em }
  .numeral { position: absolute; top: .2em; right: .2em; font-size: 1em; line-height: 1 }
  .forecast small { line-height: 1.05 }
  .forecast b { line-height: 1.1 }
  .tray { gap: .15em; padding: .15em 0 }
  .cell { padding: .1em .25em; line-height: 1.1 }
  .label { flex: 1 }
  .label b { min-height: 1.75em; margin-right: 1.7em; font-size: 1.1em }
  .side { justify-self: start }
  .cell :global(.marks) { order: -1; margin: -.16em 0 -.16em -.34em }
  .cell:has(:global(.marks)) .label { letter-spacing: -.025em }
  .nest { position: absolute; right: .1em; bottom: .15em; justify-items: end; width: 3em; --chocolate: 1.5em }
  .nest :global(.resource) { width: min-content; padding: .1em .15em; font-size: .72em; line-height: 1 }
  .nest :global(.resource svg) { display: none }
  .put-back { inset: 0 0 auto auto; border-radius: 0 .4em }
}

/* On an upright phone, a full box has no other room to say who would appeal. */
@media (width < 560px) and (height < 900px) { /* upright phone */
  .box:has(:global(.appellants)):not(:has(.gap)) .pack { height: 1.5em }
}

@media (560px <= width < 1000px) and (height < 560px) { /* phone on its side */
  .pack { height: 2.6em }
  .forecast small { display: inline }
  .tray { grid-template: repeat(2, minmax(min-content, 1fr)) / repeat(2, minmax(0, 1fr)) }
}

@keyframes land { from { translate: 0 -2.5em; scale: 1.15; opacity: 0 } }
