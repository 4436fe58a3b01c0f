// What's kept of the tasks that have ended. Their counts are pooled part by part, so it grows with
// the regions that they entered, and not with how many tasks they were.

import ./account { Account }
import ./history { Cycle, in_part }
import ./ledger { Ledger }
import ./meter { Round }
import ./regions { Part, Region }

pub type Archive {
  ledgers: Map<Part, Ledger> = Map(),
  entries: Map<Region, Int> = Map(),

  // The tasks' cycles and entries, in the order that the tasks ended.
  pub readonly past: ProofOnly<List<Cycle>> = proof_only([]),
  pub readonly entered: ProofOnly<List<Region>> = proof_only([]),
}

pub fn Archive.new() -> Archive { Archive {} }

// Takes in all that the task has run, including its visits that are under way.
pub fn Archive.add(edit self, account: Account, rounds: [Round]) {
  proved require @is_true(rounds) and account.has_true_parts(rounds)

  claim @past == old @past + account.whole.past
  claim @entered == old @entered + account.marks.entered
  claim @is_true(rounds)

  spec past = @past + account.whole.past
  spec entered = @entered + account.marks.entered
  @add_part(account, :whole, rounds)
  @add_part(account, :outside, rounds)
  visited = account.marks.visited()
  for at, region in visited {
    invariant @has_true_part(:whole, past, rounds) and @has_true_part(:outside, past, rounds)
    invariant every each: Region {
      if visited[..at].has(each) {
        @has_true_region(each, past, entered, rounds)
      } else {
        @has_true_region(each, @past, @entered, rounds)
      }
    }

    @add_part(account, :in_all(region), rounds)
    @add_part(account, :own(region), rounds)
    @entries.get_or_insert(region, 0) += account.marks.entry_count(region)
  }

  @past = proof_only(past)
  @entered = proof_only(entered)
}

fn Archive.add_part(edit self, account: Account, part: Part, rounds: [Round]) {
  proved require @has_true_part(part, @past, rounds) and account.has_true_parts(rounds)

  claim @has_true_part(part, @past + account.whole.past, rounds)
  claim every other: Part {
    other == part or identical(@ledgers.get(other), (old @ledgers).get(other))
  }

  edit pool = @ledgers.get_or_insert_by(part, () => Ledger(rounds))
  spec before = pool
  added = account.ledger(part)
  pool.add(added)
  proof ledger.pooling_keeps_true(pool, before, added, rounds)
}

// What was counted in one part of the tasks' runs.
pub fn Archive.ledger(self, part: Part, rounds: [Round]) -> Ledger {
  proved require @is_true(rounds)

  claim result.past == in_part(@past, part) and result.has_true_tallies(rounds)

  @ledgers.get(part) else Ledger(rounds)
}

pub fn Archive.entry_count(self, region: Region) -> Int { @entries.get(region) else 0 }

// It has just what happened in each part of the tasks' runs, and all of their entries.
pub spec fn Archive.is_true(self, rounds: [Round]) -> Bool {
  (every part: Part { @has_true_part(part, @past, rounds) })
    and every region: Region { @entry_count(region) == @entered.count_of(region) }
}

spec fn Archive.has_true_region(
  self,
  region: Region,
  past: [Cycle],
  entered: [Region],
  rounds: [Round],
) -> Bool {
  @has_true_part(:in_all(region), past, rounds)
    and @has_true_part(:own(region), past, rounds)
    and @entry_count(region) == entered.count_of(region)
}

spec fn Archive.has_true_part(self, part: Part, past: [Cycle], rounds: [Round]) -> Bool {
  pool = @ledgers.get(part) else return in_part(past, part).is_empty()
  pool.past == in_part(past, part) and pool.has_true_tallies(rounds)
}
