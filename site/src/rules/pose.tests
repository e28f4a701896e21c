import ./samples { swaying }

test "a floor without a sensor is placed by its height" {
  top = swaying(21, 8.7)
  pose = places(Network([swaying(0, 0.0), top]), 3000)
  (floor, meters) = each((0, 0.0), (1, 5.0), (2, 11.0), (21, 87.0))
  expect pose[floor].is_near(F64(top.movement[3000]) / 10_000.0 * meters / 87.0, 1e-9)
}

test "a sensor that has saturated no longer bends the sketch" {
  pose = places(Network([swaying(0, 0.0), swaying(9, 2.0), swaying(21, 9.0, range_gal: 50)]), 3000)
  expect pose[21] == pose[9] and pose[9].is_near(2.0, 0.02)
}

test "the tower stands straight once every sensor has saturated" {
  network = Network([swaying(0, 9.0, range_gal: 50), swaying(21, 9.0, range_gal: 50)])
  expect places(network, 3000).all(place => place == 0.0)
}
