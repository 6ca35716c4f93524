// A field for a measurement, which explains an entry that it can't take and keeps the last good
// one.
import widgets/toasts
import ../rules/limits { Limits }
import ../units { decimal, read_decimal }
import ./field { Field }

// A number is held as a whole count of its smallest step, such as centimeters for meters.
pub table Unit | symbol: Str | places: Int {
  meters       | "m"         | 2
  centimeters  | "cm"        | 0
  speed        | "km/h"      | 1
  seconds      | "s"         | 1
  degrees      | "°"         | 0
  hourly       | "an hour"   | 0
  pace         | "a minute"  | 0
}

// `group` tells it from others that have the same label.
pub view NumberField(
  label: Str,
  number: Int,
  limits: Limits,
  on.enter: Int,
  unit: Unit = :meters,
  group: Str = "",
) {
  // The complaint is a toast, since one in the form would move the button that's being clicked.
  fn enter(text: Str) {
    places = unit.places
    if read_decimal(text, places) is some(entered) and limits.has(entered) {
      return on.enter(entered)
    }

    range = "{decimal(limits.low, places)} to {decimal(limits.high, places)}"
    toasts.show("“{label}” takes {range}, in steps of {decimal(1, places)}.", kind: :error)
  }

  <label>
    <span class="label">{label}</span>
    <span class="input">
      <Field
        aria-label={if group == "" { label } else { "{group}: {label}" }}
        inputmode={if limits.low < 0 { "text" } else { "decimal" }}
        value={decimal(number, unit.places)}
        on.change={enter(value)}
      />
      <span>{unit.symbol}</span>
    </span>
  </label>
}
