// The row of houses to choose from, each with the bulbs and the seal that it has earned.
import icons { Drawing, Icon }
import widgets/tabs
import ../rules/houses { House }
import ../state/game

table sign(house: House) -> Drawing {
  :cottage   => icons.house
  :townhouse => icons.building
  :bakery    => icons.store
  :inn       => icons.hotel
  :school    => icons.school
  :mill      => icons.factory
  :manor     => icons.castle
}

pub view Street() {
  <tabs.Tabs
    id="street"
    class="street"
    aria-label="Houses"
    items={House.all}
    selected={game.house}
    on.select={game.visit(value)}
  >
    view label(house) {
      earned = game.bests.get(house)?.bulbs() else 0
      <Icon class="sign" class.lit={earned > 0} name={sign(house)}/>
      <span class="address">
        <span>{house.title}</span>
        <span class="honors">
          <Bulbs earned={earned}/>
          if game.seals.has(house) {
            <span class="seal" role="img" aria-label="Seal">
              <Icon class="rosette" name={icons.award}/>
            </span>
          }
        </span>
      </span>
    }
  </tabs.Tabs>
}

view Bulbs(earned: Int) {
  <span class="bulbs" role="img" aria-label="{earned} of 3 bulbs">
    for bulb in 0..3 { <i class.lit={bulb < earned}></i> }
  </span>
}
