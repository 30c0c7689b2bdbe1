import test_tabs { css, wait }
import ./visitor { arrive }

with test_tabs

test "no kind of edit moves a paused show on" {
  set_time_limit(2m)
  visitor = arrive()
  tab = visitor.tab
  tab.click("Pause")
  wait(200ms)
  counts = tab.texts(css(".pill.screen, .ghost-count"))

  visitor.tap(52, 42)
  visitor.tap(80, 22)
  visitor.drag(27, 62, 83, 76)
  visitor.drag(83, 76, 102, 42)
  visitor.drag(80, 36, 80, 48)
  expect visitor.relay_labels() == ["forwards", "forwards", "forwards"]
  expect visitor.figures() == ["never fills", "never fills"]
  expect visitor.facts()[0] == "Beat 30"
  expect tab.texts(css(".pill.screen, .ghost-count")) == counts
}
