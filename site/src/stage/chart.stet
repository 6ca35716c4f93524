// The seconds of visibility under the wall, with a row for each lane and direction.
import ../rules/profile { Profile, strip_width }
import ../state/plan
import ../state/readings
import ../state/scroll
import ../units { meters, seconds }
import ./bars { in_strips, steps }
import ./calipers { CursorLines }

const row_height = 31.0
const bar_height = 17

// `pointer` is the position along the wall that's being pointed at, whose seconds are shown.
pub view Chart(pointer: Int?) {
  live height = F64(readings.profiles.size) * row_height + 4.0

  <p class="caption">
    <strong>"Seconds in view"</strong>
    " for each half meter of wall, from {meters(readings.band.bottom)} to {meters(readings.band.top)} up. The pale part is lost to obstacles."
  </p>
  <svg
    class="chart"
    viewBox="0 0 {scroll.frame.width} {@height}"
    height={@height}
    role="img"
    aria-label="Seconds in view along the wall"
  >
    for i, profile in readings.profiles key i {
      <g transform="translate(0 {F64(i + 1) * row_height})">
        <Row profile={profile} pointer={pointer}/>
      </g>
    }
  </svg>
}

// Each row has its own scale, since a walker has many times as long as a bus rider.
view Row(profile: Profile, pointer: Int?) {
  live outline = steps(profile.times, profile.length)

  lane = plan.lane_of(profile.pass)
  frame = scroll.frame
  up = F64(bar_height) / F64(max(profile.open_time, 1))

  <g class="profile mode-{lane.mode.name}">
    <g transform="translate({frame.x(0)} 0) scale({frame.pixels(strip_width)} {-up})">
      <rect class="lost" width={in_strips(profile.length)} height={profile.open_time}/>
      <path d={@outline}/>
    </g>
    if pointer is some(position) {
      <line class="hairline" x1={frame.x(position)} x2={frame.x(position)} y2={-bar_height}/>
    }
    <CursorLines from={-bar_height} to={0}/>
    <text class="name" x="10" y={-bar_height - 3}>
      "{plan.name_of(profile.pass)}"
      <tspan dx="6">"up to {seconds(profile.open_time)}"</tspan>
    </text>
    if pointer is some(position) and profile.time_at(position) is some(time) {
      <text
        class="reading"
        x={min(frame.x(position) + 6.0, frame.width - 44.0)}
        y={-bar_height - 3}
      >
        {seconds(time)}
      </text>
    }
  </g>
}
