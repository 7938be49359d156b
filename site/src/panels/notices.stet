// What someone should know before they point a real telescope by this tour.
import time
import ../rules/angles { degree }
import ../rules/invented
import ../session
import ../wording { arcseconds }

const end_of_twilight = -12 * degree

pub view Notices() {
  live sun = session.setup.night.highest_sun(session.setup.minutes)

  if session.is_unreadable {
    <p class="alert danger" role="alert">"The run saved in this browser couldn't be read."</p>
  }
  if session.is_unsaved {
    <p class="alert danger" role="alert">
      "Your latest changes aren't saved. Download the CSV before you leave."
    </p>
  }
  if @sun > -degree {
    <p class="alert danger" role="alert">
      "The Sun is up during this run, and the tour doesn't avoid it."
    </p>
  } else if @sun > end_of_twilight {
    <p class="alert warning" role="alert">"Some of this run is in bright twilight."</p>
  }
}

// This goes below the card, so that Measured doesn't move when it appears.
pub view SuspectNotice() {
  :fitted(fit) = session.outcome else return
  suspect = fit.suspect else return

  <p class="alert warning suspect-notice" role="alert">
    "{session.stops[suspect.number - 1].name}, number {suspect.number}, is suspect. "
    "Its residual is {arcseconds(suspect.residual)}, against a median of {arcseconds(suspect.median)}."
  </p>
}

pub view Caption() {
  live is_invented = session.run.stars == invented.stars()

  night = session.setup.night
  latitude = "{night.latitude.abs().to_fixed(1)}° {if night.latitude < 0.0 { "S" } else { "N" }}"

  "Pointing calibration at {latitude} on {time.date(night.start)}, "
  if @is_invented { "with invented stars" } else { "with your stars" }
}
