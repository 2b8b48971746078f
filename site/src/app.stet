import icons { Icon }
import widgets/dialog
import widgets/tabs
import widgets/toasts
import ./state/bench
import ./state/game
import ./state/keys
import ./state/sound
import ./state/unreadable
import ./state/watching
import ./views/advice { Advice }
import ./views/check { Check }
import ./views/help { Help }
import ./views/job_card { JobCard }
import ./views/notebook { Notebook }
import ./views/playback { Playback }
import ./views/scene { Scene }
import ./views/street { Street }
import ./views/toolbox { Toolbox }
import ./views/unreadable_notice { UnreadableNotice }
import ./views/verdict { Verdict }
import ./views/ways_out { WaysOut }

live job = watching.job_on_show

view Page() {
  <div class="page dark" on.keydown={keys.press(event)}>
    <header>
      <h1>"Cellar " <i>"to"</i> " Attic"</h1>
      <Street/>
      <div class="row end"><SoundButton/><Help/></div>
    </header>
    if unreadable.shows_notice { <UnreadableNotice/> }
    <tabs.Panel id="street" class="panel">
      <main><Scene key={game.house} house={game.house} job={@job}/><Sidebar/></main>
    </tabs.Panel>
    <dialog.ConfirmDialog/>
    <toasts.ToastList class="notices"/>
  </div>
}

view Sidebar() {
  <aside>
    <JobCard job={@job}>
      if bench.is_at_work {
        <Advice key={game.house} house={game.house} job={@job}/>
      }
    </JobCard>
    if watching.showing is some(showing) {
      <Playback showing={showing}/>
    } else if @job.is_lit {
      <Verdict job={@job}/>
    } else {
      <Toolbox/>
    }
    <Check job={@job}/>
    if watching.showing is none { <WaysOut/> }
    <Notebook job={@job}/>
  </aside>
}

view SoundButton() {
  <button
    class="icon ghost"
    aria-label={if sound.is_muted { "Turn sound on" } else { "Turn sound off" }}
    on.click={sound.toggle()}
  >
    <Icon name={if sound.is_muted { icons.volume_x } else { icons.volume_2 }}/>
  </button>
}
