// The job's description, and how it's going.
import ../rules/job { Job }
import ../state/game
import ../words/stories

pub view JobCard(job: Job, children: view()) {
  <section class="job-card">
    <h2>"The {game.house.title}"</h2>
    <p>{stories.brief(game.house)}</p>
    <dl>
      <div class.over={job.climbs() > game.plan.target}>
        <dt>"Climbs"</dt><dd>{job.climbs()}</dd>
      </div>
      <div><dt>"Target"</dt><dd>{game.plan.target}</dd></div>
      <div><dt>"Tagged"</dt><dd>"{job.tags.pairs.size}/{job.wires()}"</dd></div>
    </dl>
    children()
  </section>
}
