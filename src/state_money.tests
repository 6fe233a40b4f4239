// Tests of `State.is_billed` on sales that today's routes no longer write.

// Ann made a sale at each of these times, before sales had `billed_before`. Her only statement was
// made at 20, and billed `count` of them.
fn old_register(times: [Int], count: Size) -> State {
  var state = State {}
  for place, time in times {
    state.sales.insert(("good", place + 1), Sale { shop: "ann", at: Moment.from_seconds(time) })
  }

  totals = Totals { sold: 1, gross: 100, commission: 10 }
  statement = Statement { totals, made_by: "sam", at: Moment.from_seconds(20) }
  state.statements.insert(("ann", 1), statement)
  state.billed_sales.insert(("ann", "good"), count)
  state
}

fn billed_numbers(state: State) -> List<Int> {
  state.sales.all().keys().filter(id => state.is_billed(id)).map(id => id.1)
}

test "an old sale is told from the billed ones by its time" {
  expect billed_numbers(old_register([30, 10, 30, 10], count: 2)) == [2, 4]
  expect billed_numbers(old_register([10, 11], count: 2)) == [1, 2]
  expect billed_numbers(old_register([10, 20], count: 1)) == [1]

  // The sheet had no price when the statement was made.
  expect billed_numbers(old_register([10, 30], count: 0)).is_empty()
}

test "an old sale counts as billed if a tie or the clock leaves that in doubt" {
  for times in [[20, 20], [30, 30], [10, 5]] {
    expect billed_numbers(old_register(times, count: 1)) == [1, 2]
  }

  // Nor can other shops' sales, or new ones, pass for the ones that were billed.
  var state = old_register([30], count: 1)
  earlier = Moment.from_seconds(5)
  state.sales.insert(("good", 2), Sale { shop: "bo", at: earlier })
  state.sales.insert(("good", 3), Sale { shop: "ann", at: earlier, billed_before: 1 })
  expect billed_numbers(state) == [1]
}
