test "zooming keeps the instant under the pointer where it is" {
  expect Viewport.whole().zoomed(4.0, 0.25) == Viewport(22_500, 30_000)
  expect Viewport(22_500, 30_000).instant_at(0.25) == 1500
}

test "zooming and panning stop at the record's ends" {
  expect Viewport(100_000, 10_000).panned(5.0).from_ms == 110_000
  expect Viewport(100_000, 10_000).zoomed(0.0, 0.5) == Viewport.whole()
  expect Viewport(10_000, 2000).zoomed(9.0, 0.5) == Viewport(10_000, 2000)
}

test "an edge between two samples gives the one that's in sight" {
  instants = [-9.0, 0.0, 1.0, 9.0].map(fraction => Int(Viewport(1009, 2010).instant_at(fraction)))
  expect instants == [51, 51, 150, 150]
}

test "the axis has round seconds" {
  expect Viewport.whole().ticks() == [0, 20, 40, 60, 80, 100, 120]
  expect Viewport(30_500, 9000).ticks() == [32, 34, 36, 38]
}
