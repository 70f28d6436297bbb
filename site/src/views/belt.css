.factory { --end: 13em; position: relative; height: 20.9em; border-bottom: .4em solid #8a5636; overflow: clip; user-select: none }

/* --step is how far one of the rules' steps looks. In the belt's length, a rider goes from just out
   of sight, with its middle 10cqw short of the lane, to having its middle over the far end. */
.lane { --step: calc(110cqw / var(--belt-length)); position: absolute; inset: 0 var(--end) 3.6em 0; container-type: inline-size }
.track { position: absolute; inset: auto -1em 0 0 }

/* The belt's legs. */
.track::after {
  content: "";
  position: absolute;
  inset: 100% 3em auto 6%;
  height: 1.6em;
  background: linear-gradient(90deg, transparent calc(100% - .9em), #4d382e 0) right / 25% 100%;
}

.rider {
  position: absolute;
  bottom: 1.95em;
  left: -20.5cqw;
  width: 21cqw;
  translate: calc(var(--progress) * var(--step));
  display: grid;
  grid-template-columns: 100%;
  gap: 0;
  padding: 0;
  background: none;
  font: inherit;
  opacity: 1;
  white-space: normal;
  touch-action: none;
}
.rider:enabled { cursor: grab }
.lifted .sweet { opacity: .25 }
.in-hand { position: fixed; z-index: 5; translate: -50% -70%; rotate: -10deg; --chocolate: 6.5em; filter: drop-shadow(0 .6em .3em #0007); pointer-events: none }
.rider :global(.marks) { position: absolute; top: -.75em; left: 50%; translate: -50%; font-size: 1.25em }
.rider > :global(.tag) { position: relative; transition: translate .15s, box-shadow .15s }
.rider:enabled:hover > :global(.tag) { translate: 0 -.2em }
.rider[aria-pressed=true]:enabled > :global(.tag) { translate: 0 -.4em; box-shadow: 0 0 0 .3em var(--gold), 0 0 0 calc(.3em + 1.5px) var(--ink), 0 .7em .8em #0004 }

/* The paper cup that a packed request has left behind. */
.cup {
  position: absolute;
  bottom: 2.1em;
  left: calc(-10cqw - 2em);
  width: 4em;
  height: 1em;
  translate: calc(var(--progress) * var(--step));
  background: repeating-linear-gradient(90deg, #8a5636 0 .3em, #5e3520 0 .45em);
  clip-path: polygon(0 0, 100% 0, 88% 100%, 12% 100%);
}
.sweet { position: relative; justify-self: center; margin-top: .35em; --chocolate: 5.2em; transform-origin: bottom }
.sweet::before { content: ""; position: absolute; z-index: -1; inset: -.9em auto 1em 50%; border-left: 2px solid var(--ink) }
.teetering .sweet { animation: teeter .22s infinite alternate }

.close-up { display: none }
.boss { position: absolute; z-index: 1; right: .8em; bottom: .7em; height: 15.5em; pointer-events: none }

.floor {
  position: absolute;
  inset: auto 0 0;
  height: 2.2em;
  display: flex;
  align-items: center;
  justify-content: space-between;
  gap: 1em;
  padding: 0 calc(var(--end) + 5em) 0 1em;
  border-top: 2px solid var(--ink);
  background: #e9d3ab;
  white-space: nowrap;
}
.floor p { margin: 0 }
.hurry { display: flex; align-items: center; gap: .35em; height: 1.65em; padding: 0 .7em; border-radius: .4em; background: var(--ink); color: var(--paper); font: 700 1em var(--font-sans) }
.hurry:enabled:hover { background: var(--wine) }
.queue { flex: 1; font-weight: 700 }
.mutter span { display: block; font-style: italic; animation: appear .4s }

.fallen {
  --chocolate: 3em;
  position: absolute;
  right: calc(var(--end) - 4em + var(--column) * 1.7em);
  bottom: calc(.3em + var(--row) * .8em);
  rotate: var(--tilt);
  animation: fall .55s cubic-bezier(.5, 0, .9, .6);
}

.closing { position: absolute; top: 2.8em; left: 50%; translate: -50%; display: grid; justify-items: center; gap: .5em; width: max-content; max-width: 92%; padding: 1em 2em 1.2em; border: 2px solid; border-radius: .7em; background: var(--paper); box-shadow: 0 .4em 0 #0003; text-align: center; animation: hang .4s }
.closing p { font: 700 1.7em var(--font-heading) }

/* The boxes have no height to spare, so at closing time a line about a link lies on the floor. */
.factory :global(.unfollowed) { position: absolute; z-index: 2; inset: auto 0 0 }

/* The chosen tag waits just inside the edge for its chocolate, and passes in front of the manager. */
@media (width >= 1000px) { /* wide */
  .rider[aria-pressed=true] > :global(.tag) { left: max(0px, 20.5cqw + .5em - var(--progress) * var(--step)) }
  .lane, .closing { z-index: 2 }
}

@media (width < 1000px) { /* narrow */
  .factory { --end: 6em; height: 23em }
  .lane { bottom: 3.9em }
  .close-up { display: block; position: absolute; top: .5em; left: 50%; translate: -50%; width: min(94%, 25em); border-radius: .6em; box-shadow: 0 0 0 .25em var(--gold); font-size: 1.15em }
  .close-up :global(.ask) { min-height: 0 }
  .close-up :global(.marks) { margin: 0 auto 0 .4em; font-size: 1.1em }
  .rider :global(:is(.kind, .ask, .arguments, .temper, .resource)) { display: none }

  /* A rider's marks go on the side of the belt, under its chocolate. */
  .rider { z-index: 1 }
  .rider :global(.small-print) { display: contents }
  .rider :global(.marks) { top: calc(100% + 4.9em) }
  .rider :global(.mark) { box-shadow: 0 0 0 1px var(--paper) }
  .rider > :global(.tag) { justify-self: center; padding: .2em .3em; font-size: .85em }
  .sweet { --chocolate: 4.2em }
  .boss { right: -.3em; bottom: 2.4em; height: 9em }
  .floor { height: 2.8em; gap: .6em; padding: 0 .5em; font-size: 1em; white-space: normal }
  .hurry { height: 2.2em }
  .queue { flex: 0 0 4.2em; font-size: .85em; line-height: 1.1 }
  .mutter { flex: 1; padding-right: 7.5em; font-size: .8em; line-height: 1.05 }
  .fallen { --chocolate: 2.2em; right: calc(.5em + var(--column) * 1.1em) }
  .closing { top: 2em; padding-inline: 1em }
}

/* A phone needs most of its height for the boxes. */
@media (width < 1000px) and (height < 900px) { /* phone */
  .factory { --end: 5em; height: clamp(14.9em, 100dvh - 43em, 23em); border-bottom-width: .2em }
  .lane { bottom: 2.5em }
  .close-up { top: .4em; width: min(96%, 32em); font-size: 1.05em }
  .close-up :global(.tag) { grid-template-columns: 1fr auto; gap: .1em 1em; padding: .2em .5em }
  .close-up :global(.from) { --portrait: 1.5em }
  .close-up :global(.arguments) { grid-area: 1 / 2; gap: .6em }
  .close-up :global(:is(.ask, .small-print)) { grid-column: 1 / -1 }
  .close-up :global(.small-print) { min-height: 1.6em; padding-top: .15em }
  .rider > :global(.tag) { padding-block: 0 }
  .rider :global(.marks) { top: calc(100% + 3.3em) }
  .sweet { margin-top: 0; --chocolate: 3em }
  .rider[aria-pressed=true]:enabled > :global(.tag) { translate: none }
  .cup { width: 3em; height: .8em; left: calc(-10cqw - 1.5em) }
  .boss { bottom: 2em; height: 6.8em }
  .floor { height: 2.4em }
  .hurry { height: 2em }
  .closing { top: .5em; gap: .3em; padding-block: .5em .8em }
  .closing p { font-size: 1.4em }
}

/* On its side, the belt comes out from behind a board, where the tag hangs. */
@media (560px <= width < 1000px) and (height < 560px) { /* phone on its side */
  .factory { height: 9.2em }
  .factory::before { content: ""; position: absolute; z-index: 1; inset: 0 auto 2.4em 0; width: 28em; border-right: 2px solid var(--ink); background: #8a5636 }
  .close-up, .closing { z-index: 1 }
  .close-up { display: grid; bottom: 2.55em; left: .5em; translate: none; width: 26em }
  .lane { left: 28em; clip-path: inset(-3em -5em -3em 0) }
  .factory :global(.unfollowed) { padding: 0; border: none; font-size: 1em; line-height: 1.15 }
}

@keyframes hang { from { top: -8em } }
@keyframes teeter { from { rotate: -5deg } to { rotate: 6deg } }
@keyframes fall { from { right: calc(var(--end) - 1.5em); bottom: 6.3em; scale: 1.7; rotate: 0deg } 40% { right: calc(var(--end) - 4em); bottom: 5em } }
@keyframes appear { from { opacity: 0; translate: 0 .6em } }
