// A number of the setup, with its unit. If what's typed is turned down, the field shows `number`
// again. It holds text, since a browser's number field silently drops what it doesn't know, such as
// a typeset minus.
import widgets/toasts
import ../rules/typed_number { read_number }

pub view NumberField(
  label: Str,
  name: Str,
  unit: Str,
  number: F64,
  is_locked: Bool = false,
  on.enter: F64,
) {
  fn enter(text: Str, step: F64? = none) {
    typed = read_number(text) else return toasts.show(
      "“{label}” has to be a plain number, such as {number}.",
      kind: :warning,
    )

    // Without the rounding, a step down from 1.1 would give 0.10000000000000009.
    on.enter(if step is some(by) { ((typed + by) * 1e9).round() / 1e9 } else { typed })
  }

  <label>
    {label}
    <span class="input">
      <input
        class="setup-entry"
        aria-label={name}
        autocomplete="off"
        spellcheck="false"
        disabled={is_locked}
        value="{number}"
        on.change={enter(value)}
        on.keydown.up.prevent={enter(value, step: 1.0)}
        on.keydown.down.prevent={enter(value, step: -1.0)}
      />
      <span class="unit">{unit}</span>
    </span>
  </label>
}
