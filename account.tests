// Loads are in both rounds, on different counters.
fn sharing_loads() -> List<Round> {
  [Round([:calls, :loads, none, none]), Round([none, :divides, :loads, none])]
}

// With this seed, task 0 takes the rounds in order for its first two laps.
fn new_account(index: Size) -> Account { Account(sharing_loads(), Rotation(2, 2, index)) }

fn steady(cycles: Size) -> Work { Work(cycles, [(:calls, cycles), (:loads, 2 * cycles)]) }

test "a turn carries on from one piece of work to the next" {
  var meter = Meter(), account = new_account(0)
  rounds = sharing_loads()
  for _ in 0..5 { account.run(edit meter, rounds, 10, steady(7)) }
  expect account.whole.cycles() == 35
  expect account.whole.observed_cycles(rounds, [:calls]) == 20
  expect account.whole.observed_cycles(rounds, [:divides]) == 15
}

test "an event is added up over just the rounds that have its companions" {
  var meter = Meter(), account = new_account(0)
  rounds = sharing_loads()
  account.run(edit meter, rounds, 10, steady(35))
  expect account.whole.observed_count(rounds, [:loads], :loads) == 70
  expect account.whole.observed_count(rounds, [:loads, :calls], :loads) == 40
  expect account.whole.observed_count(rounds, [:loads, :divides], :loads) == 30
}

test "tasks that switch in step with the rotation still see every round" {
  var meter = Meter(), accounts = [new_account(0), new_account(1)]
  rounds = sharing_loads()
  for slice in 0..8 { accounts[slice % 2].run(edit meter, rounds, 10, steady(10)) }
  for account in accounts {
    expect account.whole.observed_cycles(rounds, [:calls]) == 20
    expect account.whole.observed_cycles(rounds, [:divides]) == 20
  }
}

test "a turn can be longer than the counters can go unread" {
  var meter = Meter(), account = new_account(0)
  rounds = sharing_loads()
  account.run(edit meter, rounds, 1_000_000, steady(1_500_000))
  expect account.whole.observed_count(rounds, [:calls], :calls) == 1_000_000
  expect account.whole.observed_count(rounds, [:loads], :loads) == 3_000_000
}
