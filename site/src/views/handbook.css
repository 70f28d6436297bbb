.handbook { width: min(100% - 1rem, 76rem); max-width: none; border: 2px solid var(--ink); background: var(--paper); color: var(--ink); font-size: .92rem; line-height: 1.35 }
.handbook::backdrop { background: #2b150dcc; backdrop-filter: blur(8px) }
header { display: flex; flex-wrap: wrap; align-items: center; justify-content: space-between; gap: .6em }
h2 { font: 700 2em var(--font-heading) }
h3 { border-bottom: 2px solid; font: 700 1.3em var(--font-heading) }
.handbook :global(.unfollowed) { margin-bottom: 1em }
.chapters { display: grid; grid-template-columns: repeat(auto-fit, minmax(15em, 1fr)); gap: 1.2em 2.2em }
section { display: grid; align-content: start; gap: .7em }
.tariff { margin: -.4em 0 0; padding: 0; list-style: none }
.tariff li { display: flex; align-items: center; justify-content: space-between; gap: 1em; margin: 0; padding: .3em 0; border-bottom: 1px dotted #a8957a }
