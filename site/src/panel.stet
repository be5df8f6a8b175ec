// The words over the water: what to do next, how near it is, and where the charcoal has gone.
import icons { Icon }
import ./report { Report }

pub view Panel(shown: Report) {
  <footer class="panel">
    <div class="flames" role="img" aria-label={report.flames_in_words(shown.states)}>
      for id, state in shown.states key id {
        <span class="flame-{state.name}"><Icon name={icons.flame}/></span>
      }
    </div>
    <div class="goal" class.burned-out={shown.progress == :all_burned_out}>
      <div role="status">
        <h2>{shown.headline()}</h2>
        <p>{report.advice(shown.progress)}</p>
      </div>
      if shown.progress is :passing(_, _) {
        <progress aria-label="Heat in the next grill" max="100" value={shown.warmth}></progress>
      }
    </div>
    <dl class="ledger">
      <div><dt>"Unburned"</dt><dd>"{shown.unburned} kg"</dd></div>
      <div><dt>"Spent"</dt><dd>"{shown.spent} kg"</dd></div>
    </dl>
  </footer>
}
