const ann = 0
const bo = 1

// Samples 0 and 2 are the same coffee.
fn two_tables() -> Tasting {
  var tasting = Tasting(["Huila", "Guji", "Huila"])
  expect tasting.admit("oslo", "ann") == ann and tasting.admit("neiva", "bo") == bo
  tasting
}

fn Tasting.admit(edit self, table_name: Str, name: Str) -> Seat {
  @seat(names.read_new_name(table_name), names.read_new_name(name))
}

fn Tasting.label(self, seat: Seat, sample: Sample) -> Label { @sheet_of(seat).labels[sample] }

fn Tasting.rate(edit self, seat: Seat, sample: Sample, score: Score = 80) {
  @score(seat, @label(seat, sample), score)
}

fn Tasting.mention(edit self, seat: Seat, samples: [Sample], answering: Int? = none) {
  _ = @say(seat, samples.map(sample => @label(seat, sample)), answering)
}

test "a remark waits for every cup that it names, and arrives in the listener's labels" {
  var tasting = two_tables()
  tasting.mention(ann, [1, 0, 1])
  tasting.rate(bo, 1)
  expect tasting.tasters[bo].inbox == []

  tasting.rate(bo, 0)
  expect tasting.delivery(bo, 0).mentions == [1, 0, 1].map(sample => tasting.label(bo, sample))
  expect tasting.tasters[ann].inbox == []
}

test "a waiting remark doesn't hold up others" {
  var tasting = two_tables()
  tasting.mention(ann, [0])
  tasting.mention(ann, [])
  tasting.rate(bo, 0)
  expect tasting.tasters[bo].inbox == [1, 0]
}

test "a duplicate's cups are unlocked separately, so that the timing doesn't give it away" {
  var tasting = two_tables()
  tasting.mention(ann, [0])
  tasting.mention(ann, [2])
  tasting.rate(bo, 2)
  expect tasting.tasters[bo].inbox == [1]
}

test "a score can be changed until a remark about its cup arrives" {
  var tasting = two_tables()
  tasting.mention(ann, [0, 1])
  tasting.rate(bo, 0, 68)
  tasting.rate(bo, 0, 86)
  tasting.rate(bo, 1)
  tasting.rate(bo, 2)

  expect tasting.rate(bo, each(0, 1), 90) fails Rejection.locked
  expect tasting.rate(bo, 0, 86) succeeds
  expect tasting.rate(bo, 2, 90) succeeds
}

test "a chain of replies waits behind its question, and each for its own cups" {
  var tasting = two_tables()
  tasting.rate(ann, 0)
  tasting.mention(ann, [0])
  tasting.mention(ann, [], answering: 0)
  tasting.mention(ann, [], answering: 1)
  tasting.mention(ann, [1], answering: 0)
  tasting.mention(ann, [2], answering: 0)
  tasting.rate(bo, 1)
  expect tasting.tasters[bo].inbox == []

  tasting.rate(bo, 0)
  expect tasting.tasters[bo].inbox == [0, 1, 2, 3]
}

test "a latecomer gets what was said before they were seated" {
  var tasting = two_tables()
  tasting.mention(ann, [0])
  tasting.mention(ann, [])
  cy = tasting.admit("addis", "cy")
  expect tasting.tasters[cy].inbox == [1]

  tasting.rate(cy, 0)
  expect tasting.delivery(cy, 1).mentions == [tasting.label(cy, 0)]
}

test "a tasting has room for 2,000 remarks, and can still be scored when it's full" {
  var tasting = two_tables()
  for _ in 0..2_000 { tasting.mention(ann, [0]) }
  expect tasting.mention(ann, []) fails Rejection.full

  tasting.rate(bo, 0)
  expect tasting.tasters[bo].inbox.size == 2_000
}
