// Draws a frame, from the ground up.
import browser
import gpu
import graphics { Frame }
import shading { black }
import ../layout { Layout }
import ../rules/link { SiteId, Wire }
import ../show { Show }
import ./beads { Bead }
import ./cables { Cable }
import ./city
import ./fireworks { Spark }
import ./hubs { Hub }
import ./mosaics { Mosaics }
import ./sketch { Mark }
import ./style { Look }
import ./threads { Thread }
import ./venues { Venue }

// What the GPU needs to draw one beat of a show. Only the time changes from frame to frame.
pub type Painter {
  revision: Int,
  beat: Int,
  layout: Layout,
  watched: SiteId?,
  mosaics: Mosaics,
  venues: gpu.Buffer<Venue>,
  cables: gpu.Buffer<Cable>,
  beads: gpu.Buffer<Bead>,
  hubs: gpu.Buffer<Hub>,
  threads: gpu.Buffer<Thread>,
  sparks: gpu.Buffer<Spark>,
}

// `watched` is the stadium whose report is open, and `glowing` are its bottleneck's links.
pub fn Painter.new(show: Show, layout: Layout, watched: SiteId?, glowing: [Wire]) -> Painter {
  // The mosaics and the beads are of this very beat.
  claim result.mosaics.are_of(show, layout)
  claim identical(result.beads.items(), beads.beads_of(show, layout, watched: watched)[..])

  Painter {
    revision: show.revision,
    beat: show.race.beats,
    layout,
    watched,
    mosaics: Mosaics(show, layout),
    venues: gpu.Buffer.of(venues.venues_of(show, layout)),
    cables: gpu.Buffer.of(cables.cables_of(show, layout, glowing)),
    beads: gpu.Buffer.of(beads.beads_of(show, layout, watched: watched)),
    hubs: gpu.Buffer.of(hubs.hubs_of(show, layout)),
    threads: gpu.Buffer.of(threads.threads_of(show, layout)),
    sparks: gpu.Buffer.of(fireworks.sparks_of(show, layout)),
  }
}

pub fn Painter.is_stale(self, show: Show, layout: Layout, watched: SiteId?) -> Bool {
  @revision != show.revision or @layout != layout or @watched != watched
}

// `carried` is a relay that has been lifted, which is above all else.
pub fn Painter.draw(
  self,
  canvas: HTMLCanvasElement,
  marks: [Mark],
  carried: Hub?,
  seconds: F64,
  phase: F64,
) {
  frame = Frame(canvas)
  camera = @layout.camera()
  look = Look(seconds, @beat, phase, camera.size.y / F32(frame.height))
  frame.render_to_screen(black, (edit pass) => {
    pass.camera = camera
    city.draw(edit pass, @layout, look)
    venues.draw(edit pass, @venues, look)
    @mosaics.draw(edit pass, look)
    cables.draw(edit pass, @cables, look)
    beads.draw(edit pass, @beads, look)
    sketch.draw(edit pass, gpu.Buffer.of(marks), look)
    hubs.draw(edit pass, @hubs, look)
    threads.draw(edit pass, @threads, look)
    fireworks.draw(edit pass, @sparks, look)
    if carried is some(hub) { hubs.draw(edit pass, gpu.Buffer.of([hub]), look) }
  })
}
