// The traveler who's being followed past the cursors, and how far they've got.
import ../rules/lane { Heading, Pass }
import ../rules/trip { Trip }
import ../rules/viewing { whole_time }
import ./bookmark { bookmark }
import ./cursors
import ./plan

// The page opens on whoever sees least, at a moment when the panel is close.
var first = plan.scene.passes.min_by(it => whole_time(it, cursors.patch, plan.scene.obstacles))
live followed = bookmark(plan.saved.lanes, first: @first?.lane)
var heading = @first?.heading else Heading.right

pub var progress = 0.71
pub var is_playing = false

pub live pass_index =
  plan.scene.passes.find_where(it => @followed.index == it.lane and @heading == it.heading) else 0

pub live current =
  plan.scene.passes.get(@pass_index).map(it => Trip(it, cursors.patch, plan.scene.obstacles))

pub fn follow(pass: Pass) {
  @followed.set(pass.lane)
  @heading = pass.heading
}

pub fn scrub(to: F64) { (@progress, @is_playing) = (to, false) }

pub fn play() { (@progress, @is_playing) = (0.0, true) }

pub fn stop() { @is_playing = false }

// The trip plays at its true speed, so that two seconds feel like two seconds.
task travel {
  run while @is_playing

  var last_frame = await Window.next_frame()
  while @progress < 1.0 {
    now = await Window.next_frame()
    duration = @current?.duration() else break

    // A hidden tab gets no frames, so a long gap counts as a short one.
    @progress = min(@progress + min(now - last_frame, 250.0) / F64(duration), 1.0)
    last_frame = now
  }

  @is_playing = false
}
