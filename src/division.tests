test "neighboring lines for one place form a single run" {
  var division = Division.new(10)
  division.add(:unworn, 20)
  division.add(:unworn, 30)
  division.add(:undated, 35)
  division.add(:unworn, 50)

  expect division.places() == [:unworn, :undated]
  expect division.runs_for(:unworn).map(run => (run.start, run.end)) == [(10, 30), (35, 50)]
  expect division.runs_for(:undated).map(run => (run.start, run.end)) == [(30, 35)]
}

test "filler joins the header or the reading before it" {
  var division = Division.new(10)
  division.add_filler(11)
  expect division.places().is_empty()

  division.add(:unworn, 20)
  division.add_filler(21)
  expect division.header_size == 11
  expect division.runs_for(:unworn) == [Run { place: :unworn, start: 11, end: 21 }]
}
