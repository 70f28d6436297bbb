.week-choice { display: flex; flex-flow: row wrap; align-items: center; justify-content: center; gap: .4em; max-width: none; margin: 0 }
label { display: flex; align-items: center; gap: .4em; color: inherit; font: inherit; white-space: nowrap }

/* A phone zooms in on a field whose text is under 16px. */
input { width: 4em; height: 2em; min-height: 0; padding: 0 .3em; font-size: max(1em, 16px); text-align: center }
button { align-self: stretch; padding: 0 .7em; border: 1.5px solid; border-radius: .45em; font: 700 .9em var(--font-sans) }
p { flex-basis: 100%; color: var(--no); font-size: .9em; font-weight: 700; text-align: center; text-wrap: balance }
