// Star Run plans a telescope's pointing calibration.
import icons { Icon }
import ./chart/sky_chart { SkyChart }
import ./panels/summary { Summary }

view Page() {
  <div class="app dark">
    <header>
      <Icon name={icons.telescope}/>
      <h1>"Star Run"</h1>
      <p class="muted wide-only">
        "A pointing calibration that covers the sky in the time you have"
      </p>
    </header>
    <main>
      <div class="sky"><SkyChart/></div>
    </main>
    <aside>
      <Summary/>
    </aside>
  </div>
}
