// Shows a screen at work. A frame flashes round each tile as it's revealed, and if it came out of a
// blend, a thread runs to it from each of the tiles that undid that.
import gpu
import graphics { RenderPass }
import shading { Quad, Rgb, Rgba, Vec2, abs, exp, gray, saturate, smoothstep }
import ../layout { Layout, Rect }
import ../show { Show }
import ./style { Look, round_box }
import ../rules/packet

const lifetime_beats: F32 = 2

// A tile that came by itself has a thread of no length.
pub data Thread { from: Vec2, tile: Rect, color: Rgb, born: F32 }

pub fn threads_of(show: Show, layout: Layout) -> List<Thread> {
  var threads = List<Thread>()
  for (screen_id, tile), revealed in show.reveals {
    if F32(show.race.beats - revealed.beat) >= lifetime_beats { continue }
    screen = show.plan.site(screen_id)
    for companion in revealed.tiles() {
      threads.push(Thread {
        from: layout.cell(screen, companion).center,
        tile: layout.cell(screen, tile),
        color: style.tint(u32(1) << packet.picture_of(companion)),
        born: F32(revealed.beat),
      })
    }
  }

  threads
}

pub fn draw(edit pass: RenderPass, threads: gpu.Buffer<Thread>, look: Look) {
  pass.draw_quads(
    threads,
    :premultiplied,
    thread => Quad.rectangle(
      thread.from.mix(thread.tile.center, 0.5),
      (thread.tile.center - thread.from).abs() + 9,
      0,
    ),
    (pixel, thread) => thread.color_at(pixel.position_2d(), look),
  )
}

fn Thread.color_at(self, at: Vec2, look: Look) -> Rgba? {
  age = saturate((look.beats - @born) / lifetime_beats)

  // The new tile itself is left alone, so that it's true to its source from the first frame.
  outside = round_box(at - @tile.center, @tile.half, 0)
  if outside < 0 { return none }
  if @from == @tile.center {
    return gray(1).opaque() * (look.cover(abs(outside - 0.1 - age * 0.9) - 0.1) * (1 - age).powi(2))
  }

  // The thread bows to one side, and is brightest at a spark that runs along it.
  span = @tile.center - @from
  along = saturate((at - @from).dot(span) / span.length_squared())
  point =
    @from + span * along - span.normalize_or_zero().perpendicular() * (10 * along * (1 - along))
  spark = exp(-((along - age * 2.2) * 5).powi(2))
  line = look.cover((at - point).length() - 0.1 - 0.2 * spark)
  @color.mix(gray(1), 0.25 + 0.75 * spark).opaque() * (line * smoothstep(1, 0.4, age))
}
