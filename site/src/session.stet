// The run that the page is showing, which is kept in the browser.
import storage
import ./rules/coverage
import ./rules/example
import ./rules/itinerary

var first_run = example.tonight(Clock.now())
live saved = storage.slot("run", @first_run)

pub live run = @saved.value
pub live setup = @run.setup
pub live tour = @run.tour()
pub live stops = itinerary.stops(@run, @tour)

// The visits that have been made, and then those that are planned.
pub live visits = @run.measured + @tour.visits
pub live covered = coverage.measure(@setup, @visits.map(coverage.sampled_point))
