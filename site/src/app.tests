import test_tabs { css, open_blank_tab, wait }

test "pellets are drawn where the crabs dropped them" with test_tabs {
  set_time_limit(2m)
  tab = open_blank_tab()
  tab.add_gpu()
  tab.resize(780, 780)
  tab.visit("/?small")
  wait(50ms)

  var twin = world.colony_on_arrival(small_beach)
  spots = twin.take_marks().map(mark => ((mark.pellet - vec2(300, 120)) * 3).to_f64())
  for spot in spots.filter(at => 0 < at.x < 780 and 0 < at.y < 780)[..10] {
    expect tab.color_at(css("canvas"), spot.x, spot.y).r > 200
  }

  expect tab.color_at(css("canvas"), 700.0, 2.0).r < 200
}
