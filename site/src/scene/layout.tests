import ../draw/docks as dock_shapes

test "a dock's basin takes in every corner of its quay" {
  for dock in docks {
    for shape in dock_shapes.quay(dock) {
      corners = [F32(-0.5), 0.5].flat_map(
        end => [F32(-0.5), 0.5].map(
          side => shape.pose.moved(shape.size.x * end, shape.size.y * side)
        )
      )
      expect corners.all(corner => is_in_basin(dock, corner.at))
    }
  }
}
