test "there are thousands of trees and dozens of houses, and none stands in the water" {
  set_time_limit(120s)
  (shapes, pools) = (scenery(), all_pools())
  expect shapes.count(shape => shape.finish == :leaves) > 2000
  expect shapes.count(shape => shape.finish == :gable) > 100
  expect shapes.all(shape => pools.all(pool => pool.depth(shape.pose.at) < 0))
}
