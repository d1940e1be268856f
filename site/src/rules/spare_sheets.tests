import ./length { mm }
import ./samples { area, point }

test "a hole counts as far as its rim, which is round" {
  cell = area(0, 100, 0, 100)
  expect reaches(point(109, 50), 20 * mm, cell) and not reaches(point(110, 50), 20 * mm, cell)
  expect reaches(point(-7, -7), 20 * mm, cell) and not reaches(point(-8, -6), 20 * mm, cell)
}
