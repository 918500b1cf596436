import ./fixtures { speed_table }

test "there's a line at each breakpoint, and nowhere else" {
  contours = Contours(speed_table([(500, 1), (500, 1), (530, 1), (Int.max_value(), 2)]), 10)
  expect contours.coverage(each(497, 500, 503, 530, Int.max_value())) == 1
  expect contours.coverage(each(0, 486, 515, 544, 1_000_000)) == 0
  expect not contours.is_thinned
}

test "lines that would run together are thinned out" {
  contours = Contours(speed_table(List.filled_by(100, at => (at, at))), 10)
  expect contours.distances == [0, 30, 60, 90]
  expect contours.is_thinned
}
