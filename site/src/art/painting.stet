// A panel as it would be painted, with its letters at their true height.
import ../rules/layout { lay_out, line_pitch, line_width }
import ../rules/wall { Panel }
import ./motifs { Motif }

// A font's capitals are about this share of its size.
const capital_height = 0.72

// The painting is stretched over a rectangle of this many pixels, but what's on it keeps its shape.
pub view Painting(panel: Panel, width: F64, height: F64) {
  live layout = lay_out(panel.design, panel.patch)

  across = panel.patch.width()
  up = panel.patch.top - panel.patch.bottom
  letter = panel.design.lettering.height
  first_baseline = (up - (@layout.lines.size - 1) * line_pitch(letter) + letter) / 2

  <rect class="ground-{panel.design.picture.name}" width={width} height={height}/>
  <svg class="painting" width={width} height={height} viewBox="0 0 {across} {up}">
    if @layout.picture_width > 0 {
      <svg width={@layout.picture_width} height={up} viewBox="-4 -4 108 104">
        <Motif picture={panel.design.picture}/>
      </svg>
    }
    for i, line in @layout.lines key i {
      <text
        x={(@layout.picture_width + across) / 2}
        y={first_baseline + i * line_pitch(letter)}
        style.font-size="{F64(letter) / capital_height}px"
        textLength={line_width(line, letter)}
        lengthAdjust="spacingAndGlyphs"
      >
        {line}
      </text>
    }
  </svg>
}
