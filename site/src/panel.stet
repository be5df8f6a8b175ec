// The words over the water: what to do next, how near it is, and where the charcoal has gone.
import icons { Icon }
import ./fire { GrillId }
import ./report { Report }
import ./scoops { Tipped }
import ./service { Service }
import ./supper { customer_count }
import ./words

// `serving` is none until supper begins.
pub view Panel(shown: Report, serving: Service?, latest_scoop: Tipped?) {
  waited_at: List<GrillId> = serving?.waited_at else []
  advice = words.advice(shown, serving)

  <footer class="panel" class.supper={serving is not none}>
    <div class="flames" role="img" aria-label={words.flames(shown.states, waited_at)}>
      for id, state in shown.states key id {
        <span class="flame-{state.name}" class.waited-at={waited_at.has(GrillId(id))}>
          <Icon name={icons.flame}/>
        </span>
      }
    </div>
    <div class="goal">
      <div role="status">
        <h2 class.spare={words.can_spare_headline(shown)}>{words.headline(shown)}</h2>
        if serving is none { <p>{advice}</p> }
      </div>
      // In supper it changes too often to be a status, so announcer.stet reads it out instead.
      if serving is not none { <p>{advice}</p> }
      if shown.progress is :passing(_, _) {
        <progress aria-label="Heat in the next grill" max="100" value={shown.warmth}></progress>
      }
    </div>
    <div class="scoop" role="status">
      // Each scoop has a new element, so that a screen reader is told even of two that are alike.
      if latest_scoop is some(tipped) {
        <p key={tipped.number}>{words.scoop(tipped.scoop)}</p>
      }
    </div>
    if serving is some(now) { <Tally now={now}/> }
    <dl class="ledger">
      <div><dt>"Unburned"</dt><dd>"{shown.unburned} kg"</dd></div>
      <div><dt>"Spent"</dt><dd>"{shown.spent} kg"</dd></div>
    </dl>
  </footer>
}

view Tally(now: Service) {
  <div class="tally">
    if now.outcome is some(outcome) {
      <dl class="result">
        <div><dt>"Served"</dt><dd>"{outcome.served} of {customer_count}"</dd></div>
        <div><dt>"Portions burnt"</dt><dd>"{outcome.burnt}"</dd></div>
        <div><dt>"Row lit in"</dt><dd>{outcome.lighting_time()}</dd></div>
        <div><dt>"Charcoal spent"</dt><dd>"{outcome.spent} kg"</dd></div>
      </dl>
    }
    <dl class="counts">
      <div><dt>"Served"</dt><dd>"{now.counts.served}"</dd></div>
      <div><dt>"Waiting"</dt><dd>"{now.counts.waiting}"</dd></div>
      <div><dt>"Left hungry"</dt><dd>"{now.counts.left_hungry}"</dd></div>
      <div><dt>"To come"</dt><dd>"{now.counts.to_come}"</dd></div>
    </dl>
  </div>
}
