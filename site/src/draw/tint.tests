import shading { srgb }

const barley = srgb(0xb9bb78)

test "the land never changes color at a stroke, and the first Spring starts out green" {
  expect Tint(Calendar {}) == tint_of(:spring)
  var last = Tint(Calendar {}).on(barley)
  for ticks in 0..7 * season_ticks by 20 {
    color = Tint(Calendar { ticks }).on(barley)
    expect [color.r - last.r, color.g - last.g, color.b - last.b].all(step => step.abs() < 0.01)
    last = color
  }
}
