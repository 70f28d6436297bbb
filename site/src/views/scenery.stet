// The parts of the factory that are only there to be looked at.

pub view Wall() {
  <svg class="wall" viewBox="0 0 1280 300" preserveAspectRatio="xMidYMin slice" aria-hidden="true">
    <defs>
      <pattern id="tiles" width="44" height="44" patternUnits="userSpaceOnUse">
        <path class="grout" d="M0 0H44M0 22H44M11 0V22M33 22V44"/>
      </pattern>
    </defs>
    <rect width="1280" height="300" fill="url(#tiles)"/>
    for x in [130, 400, 670, 940] {
      <g transform="translate({x} 40)">
        <path class="window" d="M0 150V60a60 60 0 0 1 120 0v90z"/>
        <path class="town" d="M2 148v-34l16-12l16 12v-36h9v44l20-14l20 14v-22h18v14h17v34z"/>
        <path class="panes" d="M40 4V150M80 4V150M0 60H120M0 105H120"/>
      </g>
    }
    <path class="pipe" d="M-10 22H300q24 0 24 24V300M600 300V46q0-24 24-24H1080q24 0 24-24"/>
    <path class="glint" d="M-10 19H300M624 19H1080M321 46V300M597 46V300"/>
    <g transform="translate(866 26)">
      <circle class="dial" r="19"/>
      <path class="needle" d="M0 3V-13"/>
    </g>
  </svg>
}

// The belt's treads and rollers have moved `travel` steps.
pub view Conveyor(travel: Int) {
  <div class="conveyor" style.--travel="{travel}" aria-hidden="true">
    for roller in 0..14 {
      <svg viewBox="-10 -10 20 20"><circle r="9"/><path d="M-6 0H6M0-6V6"/></svg>
    }
  </div>
}

// The new manager, in a hat that was bought for the last one. `strain` is how many requests are
// waiting.
pub view Manager(strain: Int) {
  <svg class="manager" class.frantic={strain >= 4} viewBox="0 0 130 230" aria-hidden="true">
    <path class="dark" d="M48 176v44h-14q-2 8 4 8h24v-44h8v44h24q6 0 4-8h-14v-44z"/>
    <path class="suit" d="M36 184c-4-50 2-66 30-66s34 16 30 66z"/>
    <path class="white" d="M54 119l12 38l12-38z"/>
    <path class="gold" d="M66 128l-12-6v13zl12-6v13z"/>
    <path class="suit" d="M90 126q20 16 14 44l-11-2q2-16-6-26z"/>
    <circle class="skin" cx="98" cy="173" r="7"/>
    <g class="arm">
      <path class="suit" d="M44 126q-12 8-20-8l-11 6q10 26 30 18z"/>
      <path class="wood" d="M13 112V96a7 7 0 1 1 8 0v16h12v9H1v-9z"/>
      <path class="rubber" d="M1 121h32v5H1z"/>
      <circle class="skin" cx="19" cy="105" r="7"/>
    </g>
    <ellipse class="skin" cx="66" cy="92" rx="27" ry="28"/>
    <circle class="white" cx="53" cy="90" r="7"/>
    <circle class="white" cx="72" cy="90" r="7"/>
    <path class="pupils" d="M50 90h.1M69 90h.1"/>
    if strain >= 4 {
      <ellipse class="dark" cx="62" cy="108" rx="5" ry="6"/>
      <path class="sweat" d="M100 86q9 13 0 14q-9-1 0-14"/>
    } else {
      <path class="line" d="M53 106q9 {10 - strain * 4} 18 0"/>
    }
    <g transform="rotate(7 66 76)">
      <path class="dark" d="M40 72L35 16q31-9 62 0l-5 56z"/>
      <path class="gold" d="M38.5 54h55l-1.5 16h-52z"/>
      <rect class="dark" x="24" y="69" width="84" height="10" rx="5"/>
      <text x="66" y="66.5">"NEW"</text>
    </g>
  </svg>
}
