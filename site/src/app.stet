import widgets/tabs
import ./state/game
import ./views/job_card { JobCard }
import ./views/scene { Scene }
import ./views/street { Street }
import ./views/toolbox { Toolbox }

view Page() {
  <div class="page dark">
    <header><h1>"Cellar " <i>"to"</i> " Attic"</h1><Street/></header>
    <tabs.Panel id="street" class="panel">
      <main>
        <Scene house={game.house} job={game.job}/>
        <aside><JobCard job={game.job}/><Toolbox/></aside>
      </main>
    </tabs.Panel>
  </div>
}
