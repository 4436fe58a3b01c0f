// What's kept of the tasks that have ended. Their counts are pooled part by part, so it grows with
// the regions that they entered, and not with how many tasks they were.

import ./account { Account }
import ./history { Cycle }
import ./ledger { Ledger }
import ./meter { Round }
import ./regions { Part, Region }

pub type Archive {
  ledgers: Map<Part, Ledger> = Map(),
  entries: Map<Region, Int> = Map(),

  // The tasks' cycles and entries, in the order that the tasks ended.
  pub readonly past: ProofOnly<List<Cycle>> = proof_only([]),
  pub readonly entered: ProofOnly<List<Region>> = proof_only([]),
}

pub fn Archive.new() -> Archive { Archive {} }

// Takes in all that the task has run, including its visits that are under way.
pub fn Archive.add(edit self, account: Account, rounds: [Round]) {
  @add_part(account, :whole, rounds)
  @add_part(account, :outside, rounds)
  for region in account.marks.visited() {
    @add_part(account, :in_all(region), rounds)
    @add_part(account, :own(region), rounds)
    @entries.get_or_insert(region, 0) += account.marks.entry_count(region)
  }

  @past = proof_only(@past + account.whole.past)
  @entered = proof_only(@entered + account.marks.entered)
}

fn Archive.add_part(edit self, account: Account, part: Part, rounds: [Round]) {
  @ledgers.get_or_insert_by(part, () => Ledger(rounds)).add(account.ledger(part))
}

// What was counted in one part of the tasks' runs.
pub fn Archive.ledger(self, part: Part, rounds: [Round]) -> Ledger {
  @ledgers.get(part) else Ledger(rounds)
}

pub fn Archive.entry_count(self, region: Region) -> Int { @entries.get(region) else 0 }
