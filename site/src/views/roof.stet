// Each house has its own skyline.
import ../rules/houses { House }

table skyline(house: House) -> Literal {
  :cottage   => "M690 60V8h-6V0h52v8h-6v52z"
  :townhouse => "M150 60V12h10V0h14v12h12V0h14v12h10v48zM790 60V12h10V0h14v12h12V0h14v12h10v48z"
  :bakery    => "M740 60l8-52h-8V0h86v8h-8l8 52z"
  :inn       => "M190 60V4h40v56zM770 60V4h40v56zM250 60V14h26v46z"
  :school    => "M465 40V16h-14l49-22 49 22h-14v24z"
  :mill      => "M728 60l12-40q20-20 40 0l12 40z"
  :manor     => "M20 80L80-6l60 86zM860 80l60-86 60 86zM300 40V6h30v34zM670 40V6h30v34z"
}

pub view Roof(house: House, is_lit: Bool) {
  slope = "M-18 80L120 24H880L1018 80z"

  <svg viewBox="0 0 1000 80" aria-hidden="true" class.lit={is_lit}>
    <pattern id="tiles" width="28" height="14" y="24" patternUnits="userSpaceOnUse">
      <path class="tile" d="M0 2a14 11 0 0 0 28 0"/>
    </pattern>
    <path class="skyline" d={skyline(house)}/>
    <path class="slope" d={slope}/>
    <path fill="url(#tiles)" d={slope}/>
    <path class="dormer" d="M462 80V62a38 30 0 0 1 76 0v18z"/>
    <circle class="window" cx="500" cy="59" r="15"/>
    <path class="bars" d="M500 44v30M485 59h30"/>
    if house == :mill { <Sails/> }
  </svg>
}

view Sails() {
  <g transform="translate(760 30)">
    <g class="sails">
      for sail in 0..4 {
        <path d="M0 0V-45h14v34H0M0-22h14M0-33h14" transform="rotate({35 + 90 * sail})"/>
      }
    </g>
  </g>
}
