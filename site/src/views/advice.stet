// Help for a player who wants it: the cottage's coach, and the other houses' hints.
import icons { Icon }
import ../rules/houses { House }
import ../rules/job { Job }
import ../words/coach
import ../words/stories
import ./layout { left_off }

pub view Advice(house: House, job: Job) {
  var hints_shown = 0

  hints = stories.hints(house)

  <div class="advice" aria-live="polite" tabindex="-1">
    if house == :cottage {
      <p class="coach">{coach.advice(job, left_off(job.trips))}</p>
    }
    for index, hint in hints key index {
      if index < @hints_shown { <p>{hint}</p> }
    }
    if @hints_shown < hints.size {
      <button class="link" on.click={@hints_shown += 1}>
        <Icon name={icons.lightbulb}/>
        if @hints_shown == 0 { "Give me a hint" } else { "Another hint" }
      </button>
    }
  </div>
}
