import ./scenes { Scene }

test "every source and stadium fits in the window, however it's shaped" {
  for scene in Scene.all {
    for window in [vec2(1280, 620), vec2(390, 560), vec2(700, 700), vec2(2400, 400)] {
      plan = scene.plan()
      layout = Layout(plan, window)
      whole = Rect { center: window / 2, half: window / 2 }
      for site in plan.sites {
        if site.role is :relay(_) { continue }
        rect = if site.role == :source { layout.source_picture(site) } else { layout.stadium(site) }
        expect whole.has(layout.to_window(rect.center - rect.half))
        expect whole.has(layout.to_window(rect.center + rect.half))
      }
    }
  }
}

test "in a tall window the pictures flow downward" {
  plan = Scene.butterfly.plan()
  layout = Layout(plan, vec2(390, 700))
  expect layout.place(plan.site(0).at) == vec2(22, 27)
  expect layout.place(plan.site(2).at) == vec2(22, 128)
  expect (layout.from_window(layout.to_window(vec2(22, 27))) - vec2(22, 27)).length() < 0.001
}
