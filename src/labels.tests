test "no label is dealt twice, even at different tables" {
  var sheets = List<Sheet>()
  for _ in 0..16 { sheets.push(Sheet.deal("oslo", max_samples, sheets)) }

  expect Set.of(sheets.flat_map(sheet => sheet.labels)).size == 16 * max_samples
}

expect Sheet { table_name: "oslo", labels: ["9T3", "1A1", "4K7"] }.serving_order() == [1, 2, 0]

test "every label that can be dealt is found in a remark, in either case" {
  expect every_label().all(label => is_label_at(label, 0) and is_label_at(label.lower_ascii(), 0))
}

// The bounds in the next two tests are six standard deviations from what a fair deal gives.

// With three samples there are 6 orders at one table, and 36 pairs of them at two.
test "every serving order is as likely as any other, whatever another table's is" {
  var deals = Map<(List<Sample>, List<Sample>), Int>()
  for _ in 0..3_600 {
    oslo = Sheet.deal("oslo", 3, [])
    neiva = Sheet.deal("neiva", 3, [oslo])
    deals.increment((oslo.serving_order(), neiva.serving_order()))
  }

  expect deals.size == 36 and deals.all((_, count) => 40 <= count <= 160)
}

test "no character of a label hints at its sample" {
  sheets = List.filled_by(400, _ => Sheet.deal("oslo", 3, []))
  for sample in 0..3 {
    for at, middle in ["5", "N", "5"] {
      expect 140 <= sheets.count(sheet => sheet.labels[sample][at..at + 1] < middle) <= 260
    }
  }
}

// The claims in wording.stet start from what this returns. Each range has its neighbors here.
expect with_ascii_width("\u{ff0f}０９：＠ＡＺ［\u{ff40}ａｚ\u{ff5b} é比 4k7")
  == "\u{ff0f}09：＠AZ［\u{ff40}az\u{ff5b} é比 4k7"
