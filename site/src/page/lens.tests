fn lens_of(width: F64, height: F64) -> Lens {
  var lens = Lens {}
  lens.resize(width, height)
  lens
}

test "a wide window shows the whole map, in the middle and unstretched" {
  camera = lens_of(1300.0, 575.0).camera()
  expect (camera.top_left - vec2(-200, 0)).length() < 0.1
  expect (camera.size - vec2(2600, 1150)).length() < 0.1
}

test "an upright phone starts with the map's height filling its own" {
  expect (lens_of(300.0, 575.0).camera().size - vec2(600, 1150)).length() < 0.1
}

test "zooming keeps what's under the pointer there" {
  var lens = lens_of(1100.0, 575.0)
  under = lens.to_map(300.0, 200.0)
  lens.follow(Motion { x: 300.0, y: 200.0, scale: 3.0 })
  (x, y) = lens.to_canvas(under)
  expect lens.zoom.scale == 3.0 and (x - 300.0).abs() < 0.1 and (y - 200.0).abs() < 0.1
}

test "signs shrink once a phone is zoomed out to the whole map" {
  var lens = lens_of(390.0, 600.0)
  expect not lens.is_distant()
  lens.follow(Motion { x: 0.0, y: 0.0, scale: 0.0 })
  expect lens.is_distant()
}
