// Where the middle of each label goes, and how much a relay's has room to say. Words don't shrink
// with the map, so they're placed otherwise when it's small, as it is beside a report.
import shading { Vec2, vec2 }
import ../draw/hubs { relay_radius }
import ../layout { Layout, Rect, pile_radius }
import ../rules/plan { Plan, Site }

// How wide a relay's label can be beside a report, in ems: with its setting as a word, and with the
// size of its queue as well.
pub const width_with_word: F32 = 8
pub const width_with_queue: F32 = 15

// Relays that are this many ems above each other can have labels of any width.
const row_height: F32 = 3

// Above its picture.
pub fn source_name(source: Site, layout: Layout) -> Vec2 {
  Rect { center, half } = layout.source_picture(source)
  center - vec2(0, half.y) - vec2(0, 2.2)
}

// Below the pile, or above it if that would be off the stage. Beside a report, it may have to stand
// further off to clear the relay itself.
pub fn relay_label(relay: Site, queue_size: Int, layout: Layout) -> Vec2 {
  center = layout.place(relay.at)
  em = layout.font_size() / layout.pixels_per_unit()
  least = if layout.has_report { relay_radius + em } else { 0 }
  offset = vec2(0, max(pile_radius(queue_size) + 2.4, least))
  has_room = layout.to_window(center + offset).y < layout.window.y
  if has_room { center + offset } else { center - offset }
}

// In a tall window relays stand side by side, and a report brings them closer together.
pub fn has_room_for(width: F32, relay: Site, plan: Plan, layout: Layout) -> Bool {
  if not layout.has_report or not layout.is_upright() { return true }
  ems_per_unit = layout.pixels_per_unit() / layout.font_size()
  plan.sites.all(other => {
    gap = (layout.place(other.at) - layout.place(relay.at)).abs() * ems_per_unit
    other.id == relay.id or other.role is not :relay(_) or gap.x >= width or gap.y >= row_height
  })
}

pub data StadiumLabels { name: Vec2, ghost_count: Vec2 }

// On its stands, or else beyond its far end.
pub fn stadium_labels(screen: Site, layout: Layout) -> StadiumLabels {
  Rect { center, half } = layout.stadium(screen)
  if not layout.has_labels_beyond() {
    return StadiumLabels {
      name: center - vec2(0, half.y - 1.2),
      ghost_count: center + vec2(0, half.y - 1.4),
    }
  }

  // Labels that are wider than their stadiums fan out from the map's middle, to keep apart.
  block = layout.label_block() / layout.pixels_per_unit()
  (room, middle) = (layout.turn(block), layout.extent.y / 2)
  spread = max(room.y / (2 * layout.turn(half).y), 1)
  beyond = layout.turn(
    vec2(layout.far_stands() + room.x / 2, middle + (F32(screen.at.y) - middle) * spread)
  )
  StadiumLabels { name: beyond - vec2(0, block.y / 4), ghost_count: beyond + vec2(0, block.y / 4) }
}
