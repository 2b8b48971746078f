import icons { Icon }
import widgets/tabs
import ./state/game
import ./state/sound
import ./views/advice { Advice }
import ./views/job_card { JobCard }
import ./views/notebook { Notebook }
import ./views/scene { Scene }
import ./views/street { Street }
import ./views/toolbox { Toolbox }
import ./views/verdict { Verdict }

view Page() {
  <div class="page dark">
    <header><h1>"Cellar " <i>"to"</i> " Attic"</h1><Street/><SoundButton/></header>
    <tabs.Panel id="street" class="panel">
      <main>
        <Scene house={game.house} job={game.job}/>
        <aside>
          <JobCard job={game.job}>
            if not game.job.is_lit {
              <Advice key={game.house} house={game.house} job={game.job}/>
            }
          </JobCard>
          if game.job.is_lit { <Verdict job={game.job}/> } else { <Toolbox/> }
          <Notebook job={game.job}/>
        </aside>
      </main>
    </tabs.Panel>
  </div>
}

view SoundButton() {
  <button
    class="icon ghost end"
    aria-label={if sound.is_muted { "Turn sound on" } else { "Turn sound off" }}
    on.click={sound.toggle()}
  >
    <Icon name={if sound.is_muted { icons.volume_x } else { icons.volume_2 }}/>
  </button>
}
