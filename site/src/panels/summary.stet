// The figures by which a tour is judged.
import ../session
import ../wording { minutes_and_seconds }

pub view Summary() {
  <dl class="figures">
    <div><dt>"Stars"</dt><dd>"{session.stops.size}"</dd></div>
    <div><dt>"Sky sampled"</dt><dd>"{session.covered?.percent_sampled else 0}%"</dd></div>
    <div>
      <dt>"Widest gap"</dt>
      <dd>
        if session.covered is some(covered) { "{covered.widest_gap.to_fixed(0)}°" } else { "–" }
      </dd>
    </div>
    <div>
      <dt>"Time needed"</dt>
      <dd>{minutes_and_seconds(session.visits.last()?.departure.second else 0)}</dd>
    </div>
  </dl>
}
