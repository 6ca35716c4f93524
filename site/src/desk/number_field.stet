// A field for a measurement, which explains an entry that it can't take and keeps the last good
// one.
import ../units { decimal, read_decimal }

// A number is held as a whole count of its smallest step, such as centimeters for meters.
pub table Unit | symbol: Str | places: Int {
  meters       | "m"         | 2
  centimeters  | "cm"        | 0
  speed        | "km/h"      | 1
  seconds      | "s"         | 1
  degrees      | "°"         | 0
  hourly       | "an hour"   | 0
  pace         | "a minute"  | 0
}

pub view NumberField(
  label: Str,
  number: Int,
  low: Int,
  high: Int,
  on.enter: Int,
  unit: Unit = :meters,
) {
  // The complaint lasts only for as long as the field has the number that it had then.
  var refused_at: Int? = none

  fn enter(text: Str) {
    @refused_at = none
    if read_decimal(text, unit.places) is some(entered) and low <= entered <= high {
      on.enter(entered)
    } else {
      @refused_at = number
    }
  }

  <label>
    <span class="label">{label}</span>
    <span class="input">
      <input
        aria-label={label}
        inputmode={if low < 0 { "text" } else { "decimal" }}
        value={decimal(number, unit.places)}
        on.change={enter(value)}
      />
      <span>{unit.symbol}</span>
    </span>
    if @refused_at == number {
      <small class="danger" role="alert">
        "Enter {decimal(low, unit.places)} to {decimal(high, unit.places)}, in steps of {decimal(1, unit.places)}."
      </small>
    }
  </label>
}
