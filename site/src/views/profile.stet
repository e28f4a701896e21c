// The bars beside the sketch, which show each span's peak lean against the limit.
import ../rules/lean { Reading }
import ../rules/ranking { standing }
import ../rules/tower { basement, roof }
import ../rules/wording { lean_text }
import ../state/drill
import ../state/replay
import ./drawing { band_left, band_width, bars_left, figures_right, floor_y, longest_bar }

live limit_ratio = 1.0 / F64(drill.limit)
live scale = longest_bar / max(drill.readings[0].lean.ratio().abs(), @limit_ratio)

pub view Profile() {
  live limit_x = bars_left + @limit_ratio * @scale

  <g class="profile">
    for reading in drill.readings { <Bar reading={reading}/> }
    <line
      class="limit"
      x1={@limit_x}
      x2={@limit_x}
      y1={floor_y(roof) - 6.0}
      y2={floor_y(basement)}
    />
    <text class="limit-label" x={@limit_x} y={floor_y(roof) - 11.0}>"Limit 1/{drill.limit}"</text>
    <text class="heading" x={figures_right} y={floor_y(roof) - 11.0}>"Peak"</text>
  </g>
}

view Bar(reading: Reading) {
  live top = floor_y(reading.span + 1)
  live height = floor_y(reading.span) - @top
  live middle = @top + @height / 2.0
  live length = reading.lean.ratio().abs() * @scale

  <g
    class="peak standing-{standing(reading, drill.limit).name}"
    class.chosen={reading.span == replay.span}
    data-span={reading.span}
    role="presentation"
    on.click={replay.show_peak(reading.span)}
  >
    <rect class="band" x={band_left} y={@top} width={band_width} height={@height} rx="3"/>
    <rect
      class="bar"
      class.estimate={reading.is_estimate}
      x={bars_left}
      y={@middle - 6.0}
      width={@length}
      height="12"
    />
    if reading.is_lower_bound {
      <path class="arrow" d="M{bars_left + @length} {@middle} h12 m-4 -4 l4 4 l-4 4"/>
    }
    <text x={figures_right} y={@middle + 4.0}>{lean_text(reading)}</text>
  </g>
}
