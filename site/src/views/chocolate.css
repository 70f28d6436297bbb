.chocolate { display: block; flex: none; width: var(--chocolate, 5em); stroke: var(--ink); stroke-width: 1.6; stroke-linejoin: round; stroke-linecap: round }
.foil { fill: var(--foil) }
.gold { fill: var(--gold) }
.cocoa { fill: #6b3a22 }
.band { fill: var(--paper) }
.groove { stroke: #3d1e10 }
.crease { fill: none; stroke: #0003 }
.shine, .stripe { fill: none; stroke: #fffb; stroke-width: 3 }

.tag {
  display: grid;
  gap: .25em;
  padding: .4em .6em .45em;
  border: 1.5px solid var(--ink);
  border-radius: .6em;
  background: var(--paper);
  color: var(--ink);
  line-height: 1.2;
  text-align: start;
}
.on-appeal { background: var(--appeal-paper) }

.from, .arguments, .small-print { display: flex; align-items: center; justify-content: space-between; gap: .3em; white-space: nowrap }
.from { --portrait: 1.9em }
.from b { flex: 1 }
.kind { padding: .15em .5em; border-radius: 1em; background: #e9dcc6; font-size: .75em; font-weight: 700 }
.kind.grand { background: var(--gold) }
.kind.whim { background: none; outline: 1.5px dashed var(--faded); outline-offset: -1.5px }
.ask { min-height: 2.3em; font: 700 1.06em/1.15 var(--font-heading) }
.arguments { font-size: .8em }
.arguments small { display: inline; color: var(--faded); font-size: .95em }
.chip, .resource { display: inline-flex; align-items: center; gap: .2em; font-weight: 700; vertical-align: bottom }
.chip { color: var(--dye) }
.small-print { min-height: 1.9em; padding-top: .3em; border-top: 1px dashed #cdb99b; color: var(--faded); font-size: .78em }
.headstrong { color: var(--ink); font-weight: 700 }
.resource { padding: .1em .4em; border-radius: .3em; background: var(--ink); color: var(--paper); white-space: nowrap }
.resource.taken { background: var(--no) }
