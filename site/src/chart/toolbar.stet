import icons { Icon }
import ../session
import ./pointer { Tool }

pub view Toolbar() {
  <div class="toolbar">
    <div class="segmented" role="group" aria-label="Chart tool">
      for tool in Tool.all {
        <button aria-pressed={pointer.tool == tool} on.click={pointer.choose(tool)}>
          match tool {
            :pin => <Icon name={icons.pin}/>
            :paint => <Icon name={icons.cloud}/>
            :erase => <Icon name={icons.eraser}/>
          }
          {tool.label}
        </button>
      }
    </div>
    <small class="muted">{pointer.tool.hint}</small>
    if pointer.tool != :pin {
      <input
        type="range"
        aria-label="Brush size"
        data-tip="Brush size"
        min="3"
        max="25"
        value={pointer.brush_radius}
        on.input={pointer.resize_brush(value)}
      />
      <button
        class="small"
        disabled={session.run.clouds.cells.is_empty()}
        on.click={session.apply(:erase(session.run.clouds, Clock.now()))}
      >
        "Clear the sky"
      </button>
    }
  </div>
}
