// Star Run plans a telescope's pointing calibration.
import widgets/dialog
import widgets/tabs
import widgets/toasts
import widgets/tooltips
import ./chart/legend { Legend }
import ./chart/pointer
import ./chart/sky_chart { SkyChart }
import ./chart/timeline { Timeline }
import ./chart/toolbar { Toolbar }
import ./keyboard
import ./panels/fit_figures { FitFigures }
import ./panels/horizon_form { HorizonForm }
import ./panels/missed_pins { MissedPins }
import ./panels/next_star { NextStar }
import ./panels/notices { Notices, SuspectNotice }
import ./panels/record_table { RecordTable }
import ./panels/setup_forms { NightForm, TelescopeForm }
import ./panels/star_table { StarTable }
import ./panels/summary { Summary }
import ./panels/tour_table { TourTable }
import ./session
import ./top_bar { TopBar }

// No handler starts a new run without a yes, or saves except by these four functions.
claim before session.restart() { dialog.confirm returned true }

claim never uses Storage.set except [
  session.apply,
  session.restart,
  session.step_back,
  session.step_forward,
]

view Page() {
  <div class="app dark" on.keydown={keyboard.press(event)}>
    <TopBar/>
    <main>
      <Toolbar/>
      <div
        class="sky"
        role="application"
        aria-label="Sky chart of the tour"
        tabindex="0"
        on.keydown={pointer.press_key(event)}
        on.blur={pointer.leave()}
      >
        <SkyChart/>
        <small class="keys muted">"Arrows move, faster with Shift. Enter uses the tool."</small>
      </div>
      <Legend/>
      <Timeline/>
    </main>
    <aside>
      <Summary/>
      <Notices/>
      <NextStar/>
      <SuspectNotice/>
      <MissedPins/>
      <Panels/>
    </aside>
    <dialog.ConfirmDialog/>
    <toasts.ToastList/>
    <tooltips.Tooltips/>
  </div>
}

table Panel | label: Str {
  tour      | "Tour"
  results   | "Results"
  stars     | "Stars"
  night     | "Site and time"
  telescope | "Telescope"
  horizon   | "Horizon"
}

view Panels() {
  var open = Panel.tour

  <tabs.Tabs
    id="panels"
    aria-label="Panels"
    class="panel-tabs"
    items={Panel.all}
    selected={@open}
    on.select={@open = value}
  >
    view label(panel) { {panel.label} }
  </tabs.Tabs>
  <tabs.Panel id="panels" class="panel">
    match @open {
      :tour => <TourTable/>
      :results => {
        <FitFigures/>
        <RecordTable/>
      }
      :stars => <StarTable/>
      :night => <NightForm/>
      :telescope => <TelescopeForm/>
      :horizon => <HorizonForm/>
    }
  </tabs.Panel>
}
