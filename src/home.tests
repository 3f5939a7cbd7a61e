import ./drawn
import ./helpers { row }

test "only the days on which something changed are kept" {
  first = row("A", :for_sale(500))
  var home = Home(first.address)
  for day in 1..=3 { home.record(day, [first], true) }
  for day in 4..=6 { home.record(day, [row("A", :for_sale(450))], true) }
  expect home.history.map(snapshot => snapshot.day) == [1, 4]
  expect home.log.is_empty()
  expect [0, 1, 3, 4].map(day => home.history_until(day).size) == [0, 1, 1, 2]
}

test "a home knows what its listings said in each export, short or not" (seed: u64) {
  exports = drawn.exports(seed, 30, properties: 1)
  first = exports.flat_map(export => export.rows()).first() else return
  var home = Home(first.address), expected = List<List<Row>>()
  for export in exports {
    // In half of the runs the agents agree on the details, so that snapshots imply more.
    rows = export.rows().map(row => Row {
      ..row,
      address: first.address,
      details: if seed % 2 == 0 { first.details } else { row.details },
    })

    known = rows.filter(row => row.standing is not :withdrawn or home.has_listing(row.id))
    home.record(export.day, known, not export.homes.is_empty())
    expected.push(known)
  }

  expect exports.map(export => home.rows_on(export.day).sorted_by(row => row.id)) == expected
}
