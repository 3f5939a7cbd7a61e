import ./helpers { row }

// Returns the home's standing after each export.
fn standings(exports: List<List<Row>>, is_complete: Bool = true) -> List<Standing> {
  var snapshot = Snapshot.unlisted(0), found = List<Standing>()
  for day, rows in exports {
    snapshot = snapshot.next(day, rows, is_complete)
    found.push(snapshot.standing)
  }

  found
}

fn a(standing: Standing = :for_sale(500)) -> Row { row("A", standing) }
fn b(standing: Standing = :for_sale(490)) -> Row { row("B", standing) }

test "a home is for sale at the lowest price until its last listing goes" {
  expect standings([[a()], [a(), b()], [a()], [a(:withdrawn)]])
    == [:for_sale(500), :for_sale(490), :for_sale(500), :withdrawn]
}

test "an incomplete export changes prices, but withdraws nothing" {
  expect standings([[a()], [], [a(:withdrawn)], [a(:for_sale(450))]], is_complete: false)
    == [:for_sale(500), :for_sale(500), :for_sale(500), :for_sale(450)]
}

test "a slow second agent hides neither a contract nor its falling through" {
  expect standings([[a(), b()], [a(:under_contract), b()], [a(), b()]])
    == [:for_sale(490), :under_contract, :for_sale(490)]
}

test "a new listing overrules an older contract" {
  expect standings([[a(:under_contract)], [a(:under_contract), b()]])
    == [:under_contract, :for_sale(490)]
}

test "a sold home stays sold while the second agent catches up" {
  found =
    standings([[a(), b()], [a(:sold(480)), b()], [b()], [b(:under_contract)], [b(:sold(none))], []])
  expect found[1..].all(standing => standing == :sold(480))
}

test "a leftover listing that changes its price is for sale after all" {
  expect standings([[a(), b()], [a(:sold(480)), b()], [b(:for_sale(470))]])[2] == :for_sale(470)
}

test "a leftover listing that goes from sold back under contract is news" {
  expect standings([[a(), b()], [a(:sold(480)), b(:sold(480))], [b(:under_contract)]])[2]
    == :under_contract
}

test "an old sale that stays in the export doesn't sell the home again" {
  expect standings([[a()], [a(:sold(480))], [a(:sold(480)), b()], [a(:sold(480))]])
    == [:for_sale(500), :sold(480), :for_sale(490), :withdrawn]
  expect standings([[a(:sold(480)), b()], [a(:sold(480))]]) == [:for_sale(490), :withdrawn]
}

test "a sale may be reported late, under any id, and its price later still" {
  id = each("A", "C")
  expect standings([[a()], [], [row(id, :sold(none))], [row(id, :sold(480))]])
    == [:for_sale(500), :withdrawn, :sold(none), :sold(480)]
}

test "a home that's back on sale through a leftover listing isn't sold again when that goes" {
  old_sale: List<Row> = if each(true, false) { [a(:sold(480))] } else { [] }
  found = standings([[a(), b()], [a(:sold(480)), b()], old_sale + [b(:for_sale(470))], old_sale])
  expect found[1..] == [:sold(480), :for_sale(470), :withdrawn]
}
