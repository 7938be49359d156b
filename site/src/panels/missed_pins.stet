// The rules come before a pin, so this says which pinned stars were left out, and why.
import ../planner/pins { openings }
import ../rules/sky { Star }
import ../session

live missed = session.run.stars.filter(star => {
  session.run.is_pinned(star.name)
    and not session.counted_visits.any(visit => visit.star.name == star.name)
})

fn reason(star: Star) -> Str {
  if openings(session.tour.conditions, star, session.run.now).is_empty() {
    "isn't in view for long enough in the time that's left"
  } else {
    "couldn't be fitted in while it's in view"
  }
}

pub view MissedPins() {
  if @missed.is_empty() { return }
  <div class="missed" role="alert">
    for star in @missed key star.name {
      <div>
        <p>"{star.name} is pinned, but {reason(star)}."</p>
        <button
          class="small ghost"
          aria-label="Unpin {star.name}"
          on.click={session.apply(:mark(star.name, none, Clock.now()))}
        >
          "Unpin"
        </button>
      </div>
    }
  </div>
}
