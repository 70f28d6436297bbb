.staff { display: grid; grid-template-columns: repeat(14, minmax(0, 1fr)); gap: .5em 0; margin: 0; padding: 0; list-style: none }
li { display: grid; justify-items: center; margin: 0; line-height: 1.25; --portrait: min(100%, 6em) }
span { font-size: .85em }

@media (width < 1000px) { /* narrow */
  .staff { grid-template-columns: repeat(7, minmax(0, 1fr)) }
}
