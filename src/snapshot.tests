import server/scenarios
import ./commands { news_on, output_of, with_tool }
import ./drawn { Says }
import ./helpers { a, b, row }
import ./history { next_snapshot }
import ./model { Board }

// Returns the home's standing after each export.
fn standings(exports: List<List<Row>>, is_complete: Bool = true) -> List<Standing> {
  var history = List<Snapshot>()
  for day, rows in exports { history.push(next_snapshot(history, day, rows, is_complete)) }
  history.map(snapshot => snapshot.standing)
}

test "a home is for sale at the lowest price until its last listing goes" {
  expect standings([[a()], [a(), b()], [a()], [a(:withdrawn)]])
    == [:for_sale(500), :for_sale(490), :for_sale(500), :withdrawn]
}

test "an incomplete export changes prices, but withdraws nothing" {
  expect standings([[a()], [], [a(:withdrawn)], [a(:for_sale(450))]], is_complete: false)
    == [:for_sale(500), :for_sale(500), :for_sale(500), :for_sale(450)]
}

test "a slow second agent hides neither a contract nor its falling through" {
  expect standings([[a(), b()], [a(:under_contract), b()], [a(), b()]])
    == [:for_sale(490), :under_contract, :for_sale(490)]
}

test "a new listing overrules an older contract" {
  expect standings([[a(:under_contract)], [a(:under_contract), b()]])
    == [:under_contract, :for_sale(490)]
}

test "a cut or a rise overrules an older contract, but not that day's" {
  asked = Standing.for_sale(each(450, 510))
  both: List<Row> = [a(:under_contract), b(asked)]
  expect standings([[a(:under_contract), b()], both, both]) == [:under_contract, asked, asked]
  expect standings([[a(), b()], both, both])[1..] == [:under_contract, :under_contract]
}

test "a cut doesn't overrule a known listing's sale of the same day" {
  expect standings([[a(), b()], [b()], [a(:sold(480)), b(:for_sale(450))], []])[3] == :sold(480)
}

test "a sold home stays sold while the second agent catches up" {
  found =
    standings([[a(), b()], [a(:sold(480)), b()], [b()], [b(:under_contract)], [b(:sold(none))], []])
  expect found[1..].all(standing => standing == :sold(480))
}

test "an ignored listing that changes its price is for sale after all" {
  expect standings([[a(), b()], [a(:sold(480)), b()], [b(:for_sale(470))]])[2] == :for_sale(470)
}

test "an ignored listing that goes from sold back under contract is news" {
  expect standings([[a(), b()], [a(:sold(480)), b(:sold(480))], [b(:under_contract)]])[2]
    == :under_contract
}

test "an old sale that stays in the export doesn't sell the home again" {
  expect standings([[a()], [a(:sold(480))], [a(:sold(480)), b()], [a(:sold(480))]])
    == [:for_sale(500), :sold(480), :for_sale(490), :withdrawn]
  expect standings([[a(:sold(480)), b()], [a(:sold(480))]]) == [:for_sale(490), :withdrawn]
}

test "a sold row doesn't sell a home whose price has been cut since" {
  found = standings([[a()], [a(), b(:sold(200))], [a(:for_sale(450))], []])
  expect found[2..] == [:for_sale(450), :withdrawn]
}

test "a new sold row is only an old sale if its export has the home active and for sale" {
  sale = b(:sold(200))
  expect standings([[a()], [a(), sale], [b(:sold(210))]])[2] == :withdrawn
  expect standings([[a()], [a(:under_contract)], [a(:under_contract), sale], []])[3] == :sold(200)

  contract: List<Row> = [a(), row("C", :under_contract)]
  expect standings([contract, contract + [sale], []])[2] == :sold(200)

  after_short = Snapshot.unlisted(0).next(0, [a()], true).next(1, [sale], false)
  expect after_short.next(2, [sale], true).standing == :sold(200)
}

test "a sale may be reported late, under any id, and its price later still" {
  id = each("A", "C")
  expect standings([[a()], [], [row(id, :sold(none))], [row(id, :sold(480))]])
    == [:for_sale(500), :withdrawn, :sold(none), :sold(480)]
}

test "a home that's back on sale through an ignored listing isn't sold again when that goes" {
  old_sale: List<Row> = if each(true, false) { [a(:sold(480))] } else { [] }
  found = standings([[a(), b()], [a(:sold(480)), b()], old_sale + [b(:for_sale(470))], old_sale])
  expect found[1..] == [:sold(480), :for_sale(470), :withdrawn]
}

test "each detail is the last one that a listing gave" {
  first = Row { ..a(), details: Details { kind: :house, beds: 3, baths: 2, area: 1800 } }
  second = Row { ..b(), details: Details { beds: 4 } }
  gone = Row { ..a(:withdrawn), details: Details { area: 5 } }
  snapshot = Snapshot.unlisted(0).next(0, [first], true).next(1, [gone, second], true)
  expect snapshot.details == Details { kind: :house, beds: 4, baths: 2, area: 1800 }
}

test "a home's listings add up as the model's do" (seed: u64) {
  var history = List<Snapshot>(), board = Board {}
  for export in drawn.exports(seed, 30, properties: 1) {
    is_complete = export.is_vouched_for or not export.homes.is_empty()
    snapshot = next_snapshot(history, export.day, export.rows(), is_complete)
    history.push(snapshot)
    board.read(export.day, export.rows(), is_complete)
    expect snapshot.standing == board.standing
    expect snapshot.listings.filter(each => each.is_live()).map(each => each.id) == board.open_ids()
  }
}

// A home, its model, and whether a listing has reported a sale that hasn't sold it yet.
data World { history: List<Snapshot>, board: Board, has_unused_sale: Bool }

fn World.next(self, day: Day, rows: [Row]) -> World {
  snapshot = next_snapshot(@history, day, rows, true)
  var board = @board
  board.read(day, rows, true)
  expect snapshot.standing == board.standing

  // A sale restarts the count, so one that's used twice would hide days on the market.
  // So would one that an asking price has since contradicted.
  is_repriced = rows.any(row => {
    row.standing is :for_sale(now)
      and @board.says.get(row.id) is some(:for_sale(was))
      and was != now
  })

  has_sale = (@has_unused_sale and not is_repriced)
    or rows.any(row => row.standing is :sold(_) and @board.says.get(row.id) is not some(:sold(_)))
  is_sold = snapshot.standing is :sold(_)
  if is_sold and @history.last()?.standing is not some(:sold(_)) { expect has_sale }
  World { history: @history + [snapshot], board, has_unused_sale: has_sale and not is_sold }
}

test "whatever two agents say for five days, it adds up, and one sale sells the home once" {
  choices = [Says.dear, :cheap, :pending, :sold, :nothing].map(says => says.standing)
  var worlds: List<World> = [World { history: [], board: Board {}, has_unused_sale: false }]
  for day in 0..5 {
    var reached = Map<Text, World>()
    for first in choices {
      for second in choices {
        rows = [first.map(a), second.map(b)].filter_map(row => row)
        for world in worlds {
          next = world.next(day, rows)
          now = next.history[day]
          reached["{now.listings} {now.standing} {next.board.sellers} {next.has_unused_sale}"] =
            next
        }
      }
    }

    worlds = reached.values()
  }
}

test "a sale that falls through after it's marked sold keeps the count" with scenarios {
  with_tool(() => {
    _ = news_on("01-04", ["A1,active,450000"])
    _ = news_on("02-04", ["A1,sold,440000"])
    expect news_on("02-05", ["A1,active,430000"])
      == ["3 Elm Rd, 1 sale fell through, cut by 20,000 32 430,000 450,000 A1"]
  })
}

test "an old sale doesn't sell a home that's withdrawn and relisted" with scenarios {
  with_tool(() => {
    old_sale = "B0,sold,100000"
    _ = news_on("01-04", ["B1,active,300000"])
    expect news_on("02-04", [old_sale, "B1,active,300000"]).is_empty()
    expect news_on("02-05", [old_sale]) == ["3 Elm Rd, 1 withdrawn 32 300,000 300,000 -"]
    expect news_on("02-08", [old_sale, "B2,active,300000"])
      == ["3 Elm Rd, 1 relisted 33 300,000 300,000 B2"]
  })
}

test "a stale pending listing doesn't hide another's cut" with scenarios {
  with_tool(() => {
    _ = output_of("buyer set Kim 310,000")
    _ = news_on("01-04", ["C1,active,330000", "C2,active,330000"])
    _ = news_on("02-04", ["C1,pending,330000", "C2,active,330000"])
    expect news_on("02-05", ["C1,pending,330000", "C2,active,305000"]) == [
      "3 Elm Rd, 1 sale fell through, cut by 25,000 32 305,000 330,000 C1, C2",
      "Newly within budget for Kim (310,000):",
      "3 Elm Rd, 1 305,000 32 days C1, C2",
    ]
  })
}
