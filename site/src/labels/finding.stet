// The labels' ids, and which label is at a point. That's found in two ways.
//
// A drag goes by the words as they're drawn, since just beside them it may cut a link or plant a
// relay. Only the page knows how wide those are, so `site_at` measures them.
//
// A tap opens a report from anywhere in the room that's kept for a stadium's name, which is usually
// a little more than its button. That's the `name_plate`, which takes a near miss, and Enter at the
// keyboard's cursor.
import page
import shading { vec2 }
import ../layout { Layout, Rect }
import ../rules/link { SiteId }
import ../rules/plan { Plan, Site }
import ./placing

// A source's name, or a relay's label.
pub fn label_id(site: SiteId) -> HtmlName { "label-{site}" }

pub fn stadium_name_id(stadium: SiteId) -> HtmlName { "stadium-{stadium}" }

pub fn ghost_count_id(stadium: SiteId) -> HtmlName { "ghost-count-{stadium}" }

fn ids_of(site: Site) -> List<HtmlName> {
  if site.role == :screen {
    [stadium_name_id(site.id), ghost_count_id(site.id)]
  } else {
    [label_id(site.id)]
  }
}

// The site whose name, label or ghost count is on top at this pixel of the window.
pub fn site_at(pixel: (F64, F64), plan: Plan) -> SiteId? {
  plan.sites.last_where(site => ids_of(site).any(id => is_over("#{id}", pixel)))?.id
}

pub fn is_over(selector: Str, pixel: (F64, F64)) -> Bool {
  box = page.rect(selector) else return false
  box.x <= pixel.0 <= box.x + box.width and box.y <= pixel.1 <= box.y + box.height
}

pub fn name_plate(screen: Site, layout: Layout) -> Rect {
  Rect {
    center: placing.stadium_labels(screen, layout).name,
    half: layout.label_block() / vec2(2, 4) / layout.pixels_per_unit(),
  }
}
