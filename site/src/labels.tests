import test_tabs { css, wait }
import ./visitor { arrive }

with test_tabs

test "a relay at the foot of the map has a label in view, and the focus doesn't shift the map" {
  set_time_limit(2m)
  var visitor = arrive(width: 1280, height: 760)
  tab = visitor.tab
  visitor.choose(:open_city)
  wait(200ms)
  stage = tab.bounding_box(css("canvas"))
  visitor.drag(27, 102, 100, 119)
  label = tab.bounding_box("Relay 5 blends")
  expect label.y + label.height <= stage.y + stage.height

  tab.focus("Relay 5 blends")
  expect tab.bounding_box(css("canvas")) == stage
}
