// The house, cut open from its roof to its cellar.
import ../rules/houses { House }
import ../rules/job { Job }
import ./floor { FloorPlan }
import ./roof { Roof }
import ./rooms { Rooms }
import ./threads { Threads }
import ./tinkerer { Tinkerer }

table wall_color(house: House) -> Literal {
  :cottage   => "#86694a"
  :townhouse => "#8a4b42"
  :bakery    => "#9a6a6e"
  :inn       => "#4d7060"
  :school    => "#94603a"
  :mill      => "#6f7080"
  :manor     => "#69568a"
}

pub view Scene(house: House, job: Job) {
  <div
    class="scene"
    class.lit={job.is_lit}
    class.blown={job.known_mistakes() is not none}
    style.--wall={wall_color(house)}
  >
    <Roof house={house} is_lit={job.is_lit}/>
    <FloorPlan job={job} floor={:attic}/>
    <Rooms house={house} is_lit={job.is_lit}><Threads job={job}/></Rooms>
    <div class="ground"><FloorPlan job={job} floor={:cellar}/></div>
    <Tinkerer floor={job.floor()}/>
  </div>
}
