// A number with its unit. If the caller turns down what's typed, the field shows `number` again.
pub view NumberField(
  label: Str,
  name: Str,
  unit: Str,
  number: F64,
  is_locked: Bool = false,
  on.enter: F64,
) {
  <label>
    {label}
    <span class="input">
      <input
        type="number"
        step="any"
        aria-label={name}
        disabled={is_locked}
        value={number}
        on.change={on.enter(value)}
      />
      <span class="unit">{unit}</span>
    </span>
  </label>
}
