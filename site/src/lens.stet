// A card beside the pointer, which shows the very bits of the packet or the tile that it's over.
import ./hand
import ./inspect { Term }
import ./pictures/gallery { tile_pixels }
import ./pictures/paint { Ink }
import ./player
import ./rules/bits { Bits }

pub view Lens() {
  point = hand.position else return

  if hand.drag?.has_strayed == true { return }

  equation = inspect.equation_at(point, player.show, player.layout) else return

  // It opens away from the nearest edges, so that it stays inside the window.
  pixel = player.layout.to_window(point)
  share = pixel / player.layout.window

  <figure
    class="lens"
    class.below={share.y < 0.35}
    style.left="{pixel.x}px"
    style.top="{pixel.y}px"
    style.margin-left="{(0.5 - share.x) * 24}px"
    style.transform="translateX({-100 * share.x}%)"
  >
    <div class="equation">
      for k, term in equation.terms key k {
        <Swatch term={term}/>
        <span class="sign">
          if k + 1 < equation.terms.size { "⊕" } else { "=" }
        </span>
      }
      <Swatch term={equation.total}/>
    </div>
    <figcaption>{equation.caption}</figcaption>
  </figure>
}

view Swatch(term: Term) {
  <div class="swatch">
    if term.bits is some(tile) { <Pixels tile={tile}/> } else { <span class="unknown">"?"</span> }
    <small>{term.name}</small>
  </div>
}

view Pixels(tile: Bits) {
  <svg viewBox="0 0 {tile_pixels} {tile_pixels}" shape-rendering="crispEdges" aria-hidden="true">
    for k in 0..tile_pixels * tile_pixels {
      (x, y) = (k % tile_pixels, k / tile_pixels)
      hex = Ink.all[gallery.ink_at(tile, x, y)].hex
      <rect
        x={x}
        y={y}
        width="1"
        height="1"
        fill="rgb({hex >> 16} {(hex >> 8) & 255} {hex & 255})"
      />
    }
  </svg>
}
