// The drawings that share one scale along the wall, and are panned and zoomed together.
import browser
import page { Rect }
import extra/gestures
import extra/zoomable/buttons
import ../entries
import ../state/hand
import ../state/plan
import ../state/scroll
import ../units { meters }
import ./calipers { Calipers, CursorLines }
import ./chart { Chart }
import ./elevation { Elevation }
import ./labels { text_width }
import ./map { StreetMap }
import ./overview { Overview }
import ./sight_lines { SightLines }

pub view Stage() {
  var hover_x: F64? = none
  var hint: Rect? = none
  var zoom: Rect? = none

  // The hint and the zoom buttons are over the top corners of the wall's view.
  live covers = [
    @hint.map(it => Rect { x: 0.0, y: 0.0, width: it.width + 10.0, height: it.height + 10.0 }),
    @zoom.map(it => Rect { ..it, x: scroll.frame.width - it.width, y: 0.0 }),
  ].filter_map(it => it)

  task measure {
    await page.watch_rect(".scroll", box => if box is some(found) { scroll.set_width(found.width) })
  }

  task measure_hint { await page.watch_rect(".hint", box => @hint = box) }
  task measure_zoom { await page.watch_rect(".zoom", box => @zoom = box) }

  fn move(event: PointerEvent) {
    @hover_x = event.x
    hand.move(event)
  }

  // A wheel that's only turned up or down is left to scroll the page.
  fn turn_wheel(event: PointerEvent) {
    motion = gestures.wheel(event)
    if motion.scale == 1.0 and motion.dx.abs() <= motion.dy.abs() { return }
    event.prevent_default()
    scroll.follow(motion)
  }

  <section id="stage" class="stage" aria-label="The wall and the street">
    <Overview/>
    <div
      class="scroll"
      on.mount={entries.end_at_press(element)}
      on.pointerdown={hand.press(event)}
      on.pointermove={move(event)}
      on.pointerleave={@hover_x = none}
      on.pointerup={hand.lift(event)}
      on.pointercancel={hand.cancel(event)}
      on.wheel={turn_wheel(event)}
    >
      <div class="measured" on.pointerdown={hand.aim(:wall)}>
        <Elevation covers={@covers}/>
        <Ruler/>
        <Chart pointer={@hover_x.map(x => scroll.frame.position(x))}/>
        <Calipers/>
      </div>
      <StreetMap traveler={sight_lines.traveler}><SightLines/></StreetMap>
    </div>
    if not hand.has_touched {
      <p class="hint">"Drag the wall to scroll it. Drag the pink cursors to measure."</p>
    }
    <div class="zoom">
      <buttons.Buttons
        can_zoom_in={scroll.can_zoom_in}
        can_zoom_out={scroll.can_zoom_out}
        on.zoom={scroll.zoom(value)}
      />
    </div>
  </section>
}

// A label that would be cut short is left out, since "150 m" could read as "0 m".
view Ruler() {
  <svg class="ruler" viewBox="0 0 {scroll.frame.width} 26" height="26" aria-hidden="true">
    for tick in scroll.frame.ticks(plan.wall.length) {
      (x, label) = (scroll.frame.x(tick), meters(tick))
      half = text_width(label) / 2.0
      <line x1={x} x2={x} y2="6"/>
      if half <= x <= scroll.frame.width - half and calipers.leaves_clear(x - half, x + half) {
        <text x={x} y="18">{label}</text>
      }
    }
    <CursorLines from={0} to={26}/>
  </svg>
}
