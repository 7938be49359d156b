// Star Run plans a telescope's pointing calibration.
import icons { Icon }
import widgets/dialog
import widgets/tabs
import widgets/toasts
import widgets/tooltips
import ./session
import ./panels/next_star { NextStar }
import ./chart/sky_chart { SkyChart }
import ./chart/pointer
import ./chart/legend { Legend }
import ./chart/timeline { Timeline }
import ./chart/toolbar { Toolbar }
import ./panels/horizon_form { HorizonForm }
import ./panels/missed_pins { MissedPins }
import ./panels/notices { Caption, Notices }
import ./panels/setup_forms { NightForm, TelescopeForm }
import ./panels/star_table { StarTable }
import ./panels/summary { Summary }
import ./panels/tour_table { TourTable }

action start_new_run() {
  skip if running

  detail = "The record of measured stars is cleared. Your setup, pins and cloud are kept."
  if await dialog.confirm(
    "Start a new run?",
    detail: detail,
    accept: "Start over",
    is_destructive: true,
  ) {
    session.restart()
  }
}

view Page() {
  <div class="app dark" on.keydown.escape={pointer.cancel_stroke()}>
    <header>
      <Icon name={icons.telescope}/>
      <h1>"Star Run"</h1>
      <p class="muted wide-only">
        <Caption/>
      </p>
      <button
        class="ghost icon end"
        aria-label="Undo"
        data-tip="Undo"
        disabled={not session.can_undo}
        on.click={session.step_back()}
      >
        <Icon name={icons.undo_2}/>
      </button>
      <button
        class="ghost icon"
        aria-label="Redo"
        data-tip="Redo"
        disabled={not session.can_redo}
        on.click={session.step_forward()}
      >
        <Icon name={icons.redo_2}/>
      </button>
      <button class="ghost" disabled={session.run.now == 0} on.click={start_new_run()}>
        "New run"
      </button>
    </header>
    <main>
      <Toolbar/>
      <div class="sky"><SkyChart/></div>
      <Legend/>
      <Timeline/>
    </main>
    <aside>
      <Summary/>
      <Notices/>
      <NextStar/>
      <MissedPins/>
      <Panels/>
    </aside>
    <dialog.ConfirmDialog/>
    <toasts.ToastList/>
    <tooltips.Tooltips/>
  </div>
}

table Panel | label: Str {
  tour      | "Tour"
  stars     | "Stars"
  night     | "Site and time"
  telescope | "Telescope"
  horizon   | "Horizon"
}

view Panels() {
  var open = Panel.tour

  <tabs.Tabs
    id="panels"
    aria-label="Panels"
    class="panel-tabs"
    items={Panel.all}
    selected={@open}
    on.select={@open = value}
  >
    view label(panel) { {panel.label} }
  </tabs.Tabs>
  <tabs.Panel id="panels" class="panel">
    match @open {
      :tour => <TourTable/>
      :stars => <StarTable/>
      :night => <NightForm/>
      :telescope => <TelescopeForm/>
      :horizon => <HorizonForm/>
    }
  </tabs.Panel>
}
