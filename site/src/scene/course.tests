import ../traffic/river { docks }

test "every route is smooth, faces the way that it goes, and runs from dock to dock" {
  (from, to) = (docks[each(0..9)], docks[each(0..9)])
  if from == to { return }
  route = river.route(from, to)
  var last = route_pose(route, 0)
  expect (last.at - site_pose(from).at).length() < 0.1
  for tenth in 1..=(route.size - 1) * 10 {
    pose = route_pose(route, F32(tenth) / 10)
    expect 6 < last.offset_of(pose.at).x < 17 and pose.facing.dot(last.facing) > 0.96
    last = pose
  }

  expect (last.at - site_pose(to).at).length() < 0.1
}
