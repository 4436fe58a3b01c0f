import ./meter { Meter }
import ./regions { new_region }
import ./rotation { Rotation }
import ./work { Work }

fn one_round() -> List<Round> { [Round([:calls, none, none, none])] }

// A task that runs 1 cycle outside, and then 10 after entering each region. It leaves none.
fn inside(nest: [Region]) -> Account {
  rounds = one_round()
  var meter = Meter(), account = Account(rounds, Rotation(1, 0, 0))
  account.run(edit meter, rounds, 100, Work(1, [(:calls, 1)]))
  for region in nest {
    account.enter(region)
    account.run(edit meter, rounds, 100, Work(10, [(:calls, 10)]))
  }

  account
}

fn Archive.calls_in(self, part: Part) -> Int {
  @ledger(part, one_round()).observed_count(one_round(), [:calls], :calls)
}

test "each part is pooled over the tasks that were in it" {
  (a, b, never_entered) = (new_region(0), new_region(1), new_region(2))
  var archive = Archive()
  expect archive.calls_in(:whole) == 0
  for account in [inside([a]), inside([]), inside([a, b, a])] { archive.add(account, one_round()) }

  expect archive.calls_in(:whole) == 43 and archive.calls_in(:outside) == 3
  for (region, in_all, own, entries) in [(a, 40, 30, 3), (b, 20, 10, 1), (never_entered, 0, 0, 0)] {
    expect archive.calls_in(:in_all(region)) == in_all
    expect archive.calls_in(:own(region)) == own
    expect archive.entry_count(region) == entries
  }
}
