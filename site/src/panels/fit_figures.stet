// The fitted terms and how much of the aiming error they explain, or why there are none.
import ../session
import ../wording { arcseconds, to_a_tenth }

pub view FitFigures() {
  <section class="fit" aria-label="The fit">
    match session.outcome {
      :too_few(1) => <p>"1 more offset is needed for a fit."</p>
      :too_few(needed) => <p>"{needed} more offsets are needed for a fit."</p>
      :unsettled => <p>
        "These stars' places can't settle the terms. Measure some at other altitudes and azimuths."
      </p>
      :fitted(fit) => {
        <p>
          "Root mean square of {fit.residuals.size} visits: "
          "before " <strong>{arcseconds(fit.before)}</strong>
          ", after " <strong>{arcseconds(fit.after)}</strong>
        </p>
        <dl>
          for estimate in fit.estimates {
            <div data-tip="{estimate.term.meaning}, in arcseconds, with its standard error">
              <dt>{estimate.term.label}</dt>
              <dd>"{to_a_tenth(estimate.value)} ± {to_a_tenth(estimate.error)}"</dd>
            </div>
          }
        </dl>
      }
    }
  </section>
}
