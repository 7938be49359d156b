// The title, Undo and Redo, the help, and starting over.
import icons { Icon }
import widgets/dialog
import widgets/shortcuts
import ./keyboard { commands }
import ./panels/notices { Caption }
import ./session

action start_new_run() {
  skip if running

  detail = "The record of measured stars is cleared. Your setup, pins and cloud are kept."
  is_sure = await dialog.confirm(
    "Start a new run?",
    detail: detail,
    accept: "Start over",
    is_destructive: true,
  )
  if is_sure { session.restart() }
}

pub view TopBar() {
  var shows_help = false

  <header>
    <Icon name={icons.telescope}/>
    <h1>"Star Run"</h1>
    <p class="muted"><Caption/></p>
    <IconButton label="Undo" disabled={not session.can_undo} on.click={session.step_back()}>
      <Icon name={icons.undo_2}/>
    </IconButton>
    <IconButton label="Redo" disabled={not session.can_redo} on.click={session.step_forward()}>
      <Icon name={icons.redo_2}/>
    </IconButton>
    <IconButton label="Help" on.click={@shows_help = true}><Icon name={icons.info}/></IconButton>
    <button class="ghost" disabled={session.run.now == 0} on.click={start_new_run()}>
      "New run"
    </button>
  </header>
  if @shows_help { <Help on.close={@shows_help = false}/> }
}

view IconButton(label: Str, children: view(), ...button) {
  <button class="ghost icon" aria-label={label} data-tip={label} ...>children()</button>
}

view Help(on.close) {
  <dialog.Dialog aria-label="How it works" on.close={on.close()}>
    <div class="stack">
      <h2>"How it works"</h2>
      <p>
        "To map a telescope's aiming error, you visit stars all over the sky. "
        "The chart is that sky from below, with the zenith in the middle and east on the left."
      </p>
      <p>
        "The small dots are where the stars are at the time shown under the chart. "
        "Each number is where its star will be when the telescope gets there."
      </p>
      <p>
        "The spiral around the horizon is how far the cable lets the telescope turn. "
        "A dashed red slew goes the long way around to stay within it."
      </p>
      <p>
        "Whenever you pin a star, paint cloud or change the setup, the tour is replanned from the last star measured. "
        "During the real hour, pins and cloud leave the next star as it is, unless it can no longer be visited."
      </p>
      <p>
        "A pin puts a star somewhere on the tour. To go straight to it now, press its Go next, under Stars."
      </p>
      <p>
        "On the card, type how far you moved the telescope to center the star, in arcseconds on the sky. "
        "Across is toward greater azimuth. From ten such offsets, Results fits a model of the aiming error, "
        "and the arrows show what it leaves unexplained."
      </p>
      <shortcuts.Sheet commands={commands}/>
      <button on.click={on.close()}>"Close"</button>
    </div>
  </dialog.Dialog>
}
