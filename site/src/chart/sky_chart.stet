// The round chart, from its lowest layer to its highest.
import ../session
import ./backdrop { Grid, Limits, Stars, Unsampled }
import ./route { Route }

pub view SkyChart() {
  <svg id="chart" viewBox="-100 -100 200 200" role="img" aria-label="Sky chart">
    <Unsampled/>
    <Stars second={session.run.now}/>
    <Limits/>
    <Grid/>
    <Route/>
  </svg>
}
