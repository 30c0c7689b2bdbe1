// The page's state: the show that's on, and the clock that drives it.
import shading { Vec2, vec2 }
import widgets/toasts
import ./gestures { Edit }
import ./layout { Layout }
import ./rules/race { Forecast }
import ./scenes { Scene }
import ./show { Show }

const beats_per_second = 2.5

// The first show is already under way when the page opens.
const head_start = 30

pub var show = opening_show()

// This takes a whole show to work out, so it's only done when the map changes.
pub var forecast = Forecast.of(Scene.butterfly.plan())

// How much of the current beat has gone by, from 0 to 1.
var phase = 0.0

var window_size = vec2(1280, 640)
pub live layout = Layout(@show.plan, @window_size)

fn opening_show() -> Show {
  var opening = Show(Scene.butterfly.plan())
  for _ in 0..head_start { opening.beat() }
  opening
}

pub fn resize(size: Vec2) {
  if size != @window_size { @window_size = size }
}

pub fn advance(seconds: F64) {
  @phase += seconds * beats_per_second
  while @phase >= 1.0 {
    @phase -= 1.0
    @show.beat()
  }
}

pub fn apply(change: Edit) {
  edited = change.applied_to(copy @show.plan) catch refusal {
    toasts.show(refusal.reason, kind: :warning)
    return
  }

  @show.rewire(edited)
  @forecast = Forecast.of(edited)
}

// How far the show has got, with a fraction for the beat that's under way.
pub fn beats() -> F32 { F32(F64(@show.race.beats) + @phase) }
