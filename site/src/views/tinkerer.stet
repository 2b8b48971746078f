// The player, who stands by the stairs with a lantern.
import ../rules/ends { Floor }

pub view Tinkerer(floor: Floor) {
  <svg
    class="tinkerer in-{floor.name}"
    viewBox="0 0 60 76"
    role="img"
    aria-label="Standing in the {floor.name}"
  >
    <path d="M19 56v17h5M29 56v17h6" fill="none" stroke="#4772b8" stroke-width="6"/>
    <rect x="12" y="29" width="24" height="26" rx="9" fill="#e2644f"/>
    <path d="M17 29h3v8h8v-8h3v14l4 3v13H13V46l4-3z" fill="#5585d4"/>
    <path d="M14 35l-5 15M34 35l15 2" stroke="#e2644f" stroke-width="6"/>
    <circle cx="24" cy="19" r="10" fill="#e9b98f"/>
    <path d="M25 19v1M31 19v1M25 24q3 2 5 0" fill="none" stroke="#241c12" stroke-width="1.6"/>
    <path d="M13 16a11 12 0 0 1 22-3h5v3z" fill="#ffc857"/>
    <path d="M46 44a4 7 0 0 1 8 0M45 44h10M45 58h10" fill="none" stroke="#aab" stroke-width="2"/>
    <rect class="flame" x="45" y="45" width="10" height="12" rx="3"/>
  </svg>
}
