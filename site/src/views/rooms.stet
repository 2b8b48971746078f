// The rooms between the cellar and the attic. There's one for each wire.
import icons { Drawing, Icon }
import ../rules/houses { House }
import ./layout { row_width, stairs_width }

pub const height = 240.0
const storeys = 3
const storey_height = height / F64(storeys)

table furniture(house: House) -> List<Drawing> {
  :cottage   => [icons.cooking_pot, icons.cat, icons.rocking_chair, icons.sprout, icons.bath, icons.bed_single, icons.lamp_floor]
  :townhouse => [icons.refrigerator, icons.sofa, icons.tv, icons.dog, icons.bed_double, icons.washing_machine, icons.bath]
  :bakery    => [icons.croissant, icons.cake, icons.chef_hat, icons.wheat, icons.donut, icons.coffee, icons.scale]
  :inn       => [icons.concierge_bell, icons.beer, icons.bed_double, icons.luggage, icons.bed_single, icons.guitar, icons.soup]
  :school    => [icons.backpack, icons.microscope, icons.earth, icons.library_big, icons.flask_conical, icons.palette, icons.presentation]
  :mill      => [icons.cog, icons.wheat, icons.rat, icons.weight, icons.cat, icons.ship_wheel, icons.shovel]
  :manor     => [icons.piano, icons.armchair, icons.wine, icons.swords, icons.library_big, icons.telescope, icons.ghost]
}

// `children` are drawn over the rooms, with x measured along the row of ends.
pub view Rooms(house: House, is_lit: Bool, children: view()) {
  <div
    class="line rooms"
    role="img"
    aria-label="{house.wires} rooms, all {if is_lit { "lit" } else { "dark" }}"
  >
    <div class="stairs">
      <svg viewBox="0 0 {stairs_width} {height}" preserveAspectRatio="none"><Stairs/></svg>
    </div>
    <svg viewBox="0 0 {row_width} {height}">
      for number in 0..house.wires { <Room house={house} number={number} is_lit={is_lit}/> }
      children()
    </svg>
  </div>
}

view Stairs() {
  flight = "M14 0" + "v-10h11".repeat(8) + "v10L25 0z"

  <rect class="stairwell" x="10" width={stairs_width - 13.0} height={height}/>
  <path class="flight" d={flight} transform="translate(0 {height})"/>
  <path class="flight" d={flight} transform="translate(116 {2.0 * storey_height}) scale(-1 1)"/>
  <path class="flight" d={flight} transform="translate(0 {storey_height})"/>
}

// Rooms are numbered from the bottom left, and light up in that order.
view Room(house: House, number: Int, is_lit: Bool) {
  across = house.wires / storeys
  width = row_width / F64(across)
  middle = (F64(number % across) + 0.5) * width
  ceiling = height - F64(number / across + 1) * storey_height
  things = furniture(house)

  <g
    class="room"
    class.lit={is_lit}
    transform="translate({middle} {ceiling})"
    style.--hue={number * 67 + 20}
    style.--delay="{400 + number * 1500 / house.wires}ms"
  >
    <rect class="wallpaper" x={3.0 - width / 2.0} y="3" width={width - 6.0} height="74"/>
    if across < 3 {
      <path
        class="windows"
        d="M-170 18h44v36h-44zm22 0v36m-22-18h44M126 18h44v36h-44zm22 0v36m-22-18h44"
      />
    }
    <path class="beam" d="M-9 20h18l62 57H-71z"/>
    <circle class="bulb" cy="21" r="5"/>
    <path class="shade" d="M-1 3h2v8l11 9h-24l11-9z"/>
    <g transform="translate(-66 37) scale(1.75)">
      <Thing shape={things[2 * number % things.size]}/>
    </g>
    <g transform="translate(26 45) scale(1.4)">
      <Thing shape={things[(2 * number + 1) % things.size]}/>
    </g>
  </g>
}

view Thing(shape: Drawing) { <Icon class="thing" name={shape} width="24" height="24"/> }
