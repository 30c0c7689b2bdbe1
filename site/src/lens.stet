// A card beside the pointer, which shows the very bits of the packet or the tile that it's over.
import widgets/floating
import ./hand
import ./inspect { Term }
import ./layout { Rect }
import ./pictures/gallery { tile_pixels }
import ./pictures/paint { Ink }
import ./player
import ./rules/bits { Bits }
import ./stage

const above = floating.Placement { side: :top, align: :center, gap: 28 }

pub view Lens() {
  equation = hand.equation else return

  // The card stands clear of the whole stadium if it might otherwise hide an outline.
  has_outlines = equation.freed is some(found) and not found.tiles.is_empty()

  if has_outlines and equation.freed is some(freed) {
    <Patch id="outlined-stadium" area={stage.layout.stadium(freed.screen)}/>
    for tile in freed.tiles {
      <Patch class="outline" area={stage.layout.cell(freed.screen, tile)}/>
    }
  }
  <floating.Panel
    id="lens"
    popup_class="lens"
    anchor={
      if has_outlines {
        :element("#outlined-stadium")
      } else {
        :point(hand.in_window.0, hand.in_window.1)
      }
    }
    placement={if has_outlines { floating.Placement { ..above, gap: 0 } } else { above }}
  >
    <div class="equation">
      for k, term in equation.terms key k {
        <Swatch term={term}/>
        <span class="sign">
          if k + 1 < equation.terms.size { "⊕" } else { "=" }
        </span>
      }
      <Swatch term={equation.total}/>
    </div>
    <p>{equation.caption}</p>
    if equation.freed is some(freed) {
      <p>"Given this tile, it could work out {freed.tiles.size.with_noun("other", "others")}."</p>
    }
  </floating.Panel>
}

// An element that lies over this part of the map.
view Patch(area: Rect, ...div) {
  corner = stage.layout.to_window(area.center - area.half)
  size = area.half * (2 * stage.layout.pixels_per_unit())

  <div
    class="patch"
    style.left="{corner.x}px"
    style.top="{corner.y}px"
    style.width="{size.x}px"
    style.height="{size.y}px"
    ...
  ></div>
}

view Swatch(term: Term) {
  <div class="swatch">
    if term.bits is some(tile) { <Pixels tile={tile}/> } else { <span class="unknown">"?"</span> }
    <small>{term.name}</small>
  </div>
}

view Pixels(tile: Bits) {
  <svg viewBox="0 0 {tile_pixels} {tile_pixels}" shape-rendering="crispEdges" aria-hidden="true">
    for k in 0..tile_pixels * tile_pixels {
      (x, y) = (k % tile_pixels, k / tile_pixels)
      hex = Ink.all[gallery.ink_at(tile, x, y)].hex
      <rect
        x={x}
        y={y}
        width="1"
        height="1"
        fill="rgb({hex >> 16} {(hex >> 8) & 255} {hex & 255})"
      />
    }
  </svg>
}
