.reasons, .stamps { display: flex; gap: .35em }
.reasons button { flex: auto; display: flex; align-items: center; justify-content: center; gap: .25em; height: 2.3em; padding: 0 .3em; border-radius: .4em; background: var(--paper); color: var(--dye); font: 700 .88em var(--font-sans) }
.reasons button:enabled:hover { background: #fff }
.reasons button[aria-pressed=true]:enabled { background: var(--dye); color: #fff; box-shadow: 0 0 0 2px var(--paper) }
.reasons button:disabled { background: #0003; color: #e8c3b0; opacity: .7 }

.yes { --stamp: var(--yes) }
.no { --stamp: var(--no) }

.rubber {
  flex: 1;
  display: flex;
  align-items: center;
  justify-content: start;
  gap: .5em;
  height: 3.1em;
  padding: 0 .55em;
  border-radius: .45em;
  background: var(--stamp);
  box-shadow: inset 0 0 0 2px #fff7e6cc, 0 .22em 0 #2a080e;
  color: #fff;
  font: inherit;
  line-height: 1.1;
  text-align: start;
  white-space: normal;
}
.rubber b { font: 900 1.45em var(--font-heading) }
.rubber span { font-size: .85em }
.rubber:enabled:hover { filter: brightness(1.15) }
.rubber:enabled:active { translate: 0 .2em }
.rubber:disabled { background: #0003; box-shadow: none; color: #e8c3b0; opacity: 1 }
.clash { display: block; margin-top: .1em; padding: 0 .25em; border-radius: .2em; background: var(--gold); color: var(--ink); font-size: .92em }

/* It hangs under the NO, over the edge of the box, so that nothing has to move for it. */
.appellants { position: absolute; z-index: 1; top: calc(100% - .55em); right: .9em; padding: .1em .4em; border-radius: .3em; background: var(--appeal); box-shadow: 0 0 0 1px var(--paper); color: #fff; font-size: .85em; font-weight: 700; line-height: 1.2; pointer-events: none }
.nobody { background: var(--appeal-paper); color: var(--ink) }

.imprint {
  display: inline-flex;
  align-items: center;
  gap: .5em;
  padding: .05em .6em;
  border: .28em double;
  border-radius: .4em;
  color: var(--stamp);
  font: 700 1em/1.1 var(--font-heading);
  rotate: -2.5deg;
}
.imprint b { font-size: 1.9em; font-weight: 900 }

.lid { flex: 1; display: flex; flex-direction: column; gap: .6em; padding: .8em .7em .4em; border-radius: .4em; background: var(--paper); animation: close .2s ease-out }
.lid .imprint { align-self: center; font-size: 1.25em; animation: thump .25s .15s ease-in backwards }
.lid ul { display: grid; margin: 0; padding: 0; list-style: none; animation: speak .4s .45s backwards }
.reply { display: flex; align-items: center; gap: .5em; margin: 0; padding: .3em 0; --change: 1.25em; --portrait: 3.1em; line-height: 1.15 }
.reply + .reply { border-top: 1px dashed #cdb99b }
.words { flex: 1; display: grid }
.feelings { color: var(--faded); font-size: .82em }
.feelings b { color: var(--ink) }
.words q { font: italic 1em/1.1 var(--font-heading) }

/* Replies about appeals are longer, and mustn't push the other boxes' stamps down. */
@media (width >= 1000px) { /* wide */
  .lid ul { flex: 1; align-content: start; contain: size; overflow: hidden auto; scrollbar-width: thin }
}

@media (width < 1000px) { /* narrow */
  .reasons, .stamps { display: grid; grid-template-columns: repeat(2, minmax(0, 1fr)); gap: .25em }
  .reasons button { flex-direction: column; gap: 0; height: 3.3em; padding: 0; font-size: .82em }
  .rubber { flex-direction: column; justify-content: center; gap: 0; height: auto; min-height: 0; padding: .2em; line-height: 1; text-align: center }
  .rubber span { font-size: .78em }
  .rubber b { font-size: 1.15em }
  .lid { contain: size; overflow: hidden auto; scrollbar-width: thin; padding: .6em .3em }
  .lid .imprint { flex-direction: column; gap: 0; padding: .2em; font-size: 1em; text-align: center }
  .reply { flex-wrap: wrap; justify-content: center; gap: .1em .4em; text-align: center; --portrait: 2.8em }
  .words { flex-basis: 100%; order: 1 }
  .words q { font-size: .9em }

  /* A warning of clashes is too long for the YES, so it runs under both stamps and points to that
     one. Its room comes out of theirs, so no button moves from under a finger. */
  .stamps { position: relative; height: 5.2em }
  .stamps:has(.clash) { padding-bottom: 1.8em }
  .clash { position: absolute; inset: auto 0 0; display: grid; align-items: center; min-height: 2.1em; margin: 0; text-align: start; pointer-events: none }
  .clash::before { content: ""; position: absolute; bottom: 100%; left: 1em; border: .5em solid #0000; border-bottom-color: var(--gold) }

  /* Its room comes from above, so the reasons and the stamps stay where they are. */
  .appellants { position: static; padding: .1em .25em; box-shadow: none; font-size: .72em; line-height: 1 }

  /* Either effect would pull the warning back inside the YES. */
  .rubber:enabled:is(:hover, :active) { filter: none; translate: none }
}

@media (width < 1000px) and (height < 900px) { /* phone */
  .reasons button { height: 2.7em }
}

@media (560px <= width < 1000px) and (height < 560px) { /* phone on its side */
  .reasons { display: flex }
  .reasons button { flex-direction: row; gap: .2em }
  .rubber { flex-direction: row; gap: .4em }
  .stamps { height: 3.8em }
  .stamps:has(.clash) { padding-bottom: 1.3em }
  .clash { min-height: 1.4em }
  .appellants { position: absolute; inset: auto .42em .42em auto; display: grid; align-items: center; min-height: 1.4em }
  .appellants ~ .stamps { padding-bottom: 1.3em }

  /* With both to show, each stamp has its own warning under it. */
  .appellants:has(~ .stamps .clash) { left: calc(50% + .17em); min-height: 2.2em }
  .appellants ~ .stamps:has(.clash) { padding-bottom: 1.75em }
  .appellants ~ .stamps .clash { right: calc(50% + .17em); min-height: 2.2em }
  .lid .imprint { flex-direction: row; gap: .5em; padding-inline: .5em }
  .reply { flex-wrap: nowrap; text-align: start }
  .words { flex-basis: 0; order: 0 }
}

@keyframes close { from { translate: 0 -30%; opacity: 0 } }
@keyframes thump { from { scale: 2.6; rotate: -14deg; opacity: 0 } }
@keyframes speak { from { opacity: 0 } }
