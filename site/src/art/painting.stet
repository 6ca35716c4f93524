// A panel as it would be painted, with its letters at their true height.
import ../rules/boxes { Part, box_for, is_marked }
import ../rules/layout { lay_out, line_pitch, line_width }
import ../rules/reading { Lettering }
import ../rules/wall { Design, Panel }
import ./motifs { Motif }

// A font's capitals are about this share of its size.
const capital_height = 0.72

// The painting is stretched over a rectangle of this many pixels, but what's on it keeps its shape.
pub view Painting(panel: Panel, width: F64, height: F64) {
  (patch, design) = (panel.patch, panel.design)
  (across, down) = (width / F64(patch.width()), height / F64(patch.height()))

  <rect class="ground-{design.picture.name}" width={width} height={height}/>
  if is_marked(design) {
    for part in Part.all {
      box = box_for(part, design, patch) else continue
      <Contents
        panel={Panel { patch: box, design: alone(part, design) }}
        x={F64(box.left - patch.left) * across}
        y={F64(patch.top - box.top) * down}
        width={F64(box.width()) * across}
        height={F64(box.height()) * down}
      />
    }
  } else {
    <Contents panel={panel} x={0.0} y={0.0} width={width} height={height}/>
  }
}

// A box is painted as a panel would be that had nothing else on it.
fn alone(part: Part, design: Design) -> Design {
  match part {
    :picture => Design {
      ..design,
      lettering: Lettering { ..design.lettering, words: "" },
      marks: none,
    }
    :words => Design { ..design, picture: :plain, marks: none }
  }
}

view Contents(panel: Panel, x: F64, y: F64, width: F64, height: F64) {
  live layout = lay_out(panel.design, panel.patch)

  across = panel.patch.width()
  up = panel.patch.top - panel.patch.bottom
  letter = panel.design.lettering.height
  first_baseline = (up - (@layout.lines.size - 1) * line_pitch(letter) + letter) / 2

  <svg class="painting" x={x} y={y} width={width} height={height} viewBox="0 0 {across} {up}">
    if @layout.picture_width > 0 {
      <svg width={@layout.picture_width} height={up} viewBox="-4 -4 108 104">
        <Motif picture={panel.design.picture}/>
      </svg>
    }
    for i, line in @layout.lines key i {
      <text
        x={(@layout.picture_width + across) / 2}
        y={first_baseline + i * line_pitch(letter)}
        style.font-size="{F64(letter) / capital_height}px"
        textLength={line_width(line, letter)}
        lengthAdjust="spacingAndGlyphs"
      >
        {line}
      </text>
    }
  </svg>
}
