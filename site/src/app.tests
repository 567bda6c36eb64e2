import test_tabs { css, open_tab }

test "a zebra is drawn with stripes, on golden grass" with test_tabs {
  tab = open_tab("/")
  flank = List.filled_by(40, i => tab.color_at(css("#plain"), 170.0 + F64(i), 255.0))
  expect flank.any(color => color.b < 50) and flank.any(color => color.b > 200)

  grass = tab.color_at(css("#plain"), 360.0, 180.0)
  expect grass.r > grass.g > grass.b
}
