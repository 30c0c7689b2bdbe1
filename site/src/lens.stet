// A card beside the pointer, which shows the very bits of the packet or the tile that it's over.
import widgets/floating
import ./hand
import ./inspect { Term }
import ./pictures/gallery { tile_pixels }
import ./pictures/paint { Ink }
import ./rules/bits { Bits }

const above = floating.Placement { side: :top, align: :center, gap: 28 }

pub view Lens() {
  equation = hand.equation else return

  <floating.Panel
    id="lens"
    popup_class="lens"
    anchor={:point(hand.in_window.0, hand.in_window.1)}
    placement={above}
  >
    <div class="equation">
      for k, term in equation.terms key k {
        <Swatch term={term}/>
        <span class="sign">
          if k + 1 < equation.terms.size { "⊕" } else { "=" }
        </span>
      }
      <Swatch term={equation.total}/>
    </div>
    <p>{equation.caption}</p>
  </floating.Panel>
}

view Swatch(term: Term) {
  <div class="swatch">
    if term.bits is some(tile) { <Pixels tile={tile}/> } else { <span class="unknown">"?"</span> }
    <small>{term.name}</small>
  </div>
}

view Pixels(tile: Bits) {
  <svg viewBox="0 0 {tile_pixels} {tile_pixels}" shape-rendering="crispEdges" aria-hidden="true">
    for k in 0..tile_pixels * tile_pixels {
      (x, y) = (k % tile_pixels, k / tile_pixels)
      hex = Ink.all[gallery.ink_at(tile, x, y)].hex
      <rect
        x={x}
        y={y}
        width="1"
        height="1"
        fill="rgb({hex >> 16} {(hex >> 8) & 255} {hex & 255})"
      />
    }
  </svg>
}
