// What the first seat's lean is shown as.
fn shown_lean(grid: Grid) -> Text { lean(grid, 0).map(points => signed(points)) else "none" }

test shown_lean {
  [[80.01, 80]]                         => "+0.01"
  [[80, 80.01]]                         => "-0.01"
  [[80, 80, 80.01]]                     => "+0.00"
  [[80, 80.01], [80, 80]]               => "+0.00"
  [[80, 80.01, 80.01], [80, 80.01, 80]] => "-0.01"
  [[80, none], [none, 90]]              => "none"
  [[-100, 100], [50, none]]             => "-100.00"
}

// Up to 16 scorers on each of up to 32 cups, with any marks.
type Figures = List<[Mark?; 16]> where it.size <= 32

test "a lean is the nearest hundredth to the exact one, with halves away from zero" (
  cups: Figures,
) {
  // Every number of scorers divides this.
  parts = 720_720
  differences = cups.filter_map(figures => {
    own = try figures[0]
    given = figures.filter_map(figure => figure)
    if given.size < 2 { return none }
    some(own.units * parts - given.sum().units * parts / given.size)
  })

  shown = lean(cups.map(figures => List.filled_by(16, seat => figures[seat])), 0)
  expect (shown is none) == differences.is_empty()
  if shown is some(points) {
    (exact, hundredth) = (differences.sum(), parts * differences.size)
    error = 2 * (points.units * hundredth - exact)
    expect error.abs() < hundredth or error == hundredth * exact.sign()
  }
}
