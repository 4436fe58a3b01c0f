// A Juggler's tasks. Each one that's going has its account in a slot, which a later task takes once
// it has ended. What the ended ones ran is kept in an archive.

part pooling, proofs/roster

import clock { random_id }
import ./account { Account, TurnCycles }
import ./archive { Archive }
import ./history { Cycle, in_part, stays_in }
import ./ledger { Ledger }
import ./meter { Round }
import ./regions { Part, Region, are_among }
import ./rotation { Rotation }
import ./stand_ins
import ./work { Work }

// A Task is only good for the Juggler that it came from, and `index` says which of its tasks it is.
// Another Juggler may be equal to that one in every way, so only a random stamp can tell their
// tasks apart. Each task has its own, since a Juggler and its copy can both be given more tasks.
pub type Task {
  pub readonly index: Size,  // How many tasks were added before it, so it's never used again.
  stamp: Int,
  slot: Size,  // Where its account is. Once it ends, a later task's may be there.
}

Task is Ordered

// A task that's going, with the index and stamp that its Task has to match.
data Tenant { index: Size, stamp: Int, account: Account }

pub type Roster {
  pub readonly tasks_added: Size = 0,
  slots: List<Tenant?> = [],
  free_slots: List<Size> = [],
  ended: Archive = Archive(),
}
  // No two tenants have the same index, and none has one that's yet to be given out.
  claim every held in @slots {
    if held is some(each) { each.index < @tasks_added }
  }
  claim every slot, held in @slots {
    every other in 0..slot { held is none or held?.index != @slots[other]?.index }
  }

  // Each empty slot is listed as free, once, and no other is.
  claim @free_slots.all_distinct(slot => slot) and every slot in @free_slots { slot < @slots.size }
  claim every slot, held in @slots { (held is none) == @free_slots.has(slot) }

pub inline fn Roster.new() -> Roster { Roster {} }

// The task takes a free slot, if there is one.
pub inline fn Roster.add(edit self, rounds: [Round], take rotation: Rotation) -> Task uses Random {
  proved require rotation.round_count() == rounds.size and rotation.starts_lap()

  index = @tasks_added
  stamp = random_id(Int.max_value())
  tenant = Tenant { index, stamp, account: Account(rounds, rotation) }
  slot = @free_slots.pop() else @slots.size
  if slot == @slots.size { @slots.push(tenant) } else { @slots[slot] = tenant }
  @tasks_added += 1
  Task { index, stamp, slot }
}

// Moves the task's counts to the archive, and frees its slot.
pub inline fn Roster.end(edit self, task: Task, rounds: [Round]) {
  proved require @has(task) and @is_true(rounds)

  @ended.add(account_at(@slots, task.slot), rounds)
  @slots[task.slot] = none
  @free_slots.push(task.slot)
}

pub fn Roster.has(self, task: Task) -> Bool {
  // The index refuses an ended task even if the next one in its slot draws the same stamp.
  task.slot < @slots.size
    and @slots[task.slot] is some(held)
    and held.index == task.index
    and held.stamp == task.stamp
}

// The caller has to know that the Roster has the task, since only its slot is looked at.
pub fn Roster.account(self, task: Task) -> edit Account { account_at(edit @slots, task.slot) }

fn account_at(slots: [Tenant?], slot: Int) -> edit Account {
  (slots[slot] else panic("a task that hasn't ended has an account")).account
}

// The claims about slots and single tasks use these terms, and pooling.stet has those for many.

// Each account has a tally for each round.
pub spec fn Roster.is_for(self, rounds: [Round]) -> Bool {
  every held in @slots {
    if held is some(each) { each.account.whole.is_for(rounds) }
  }
}

// Every task has taken the turns that were drawn for it.
pub spec fn Roster.is_on_schedule(self, turn_cycles: TurnCycles) -> Bool {
  every held in @slots {
    if held is some(each) { each.account.is_on_schedule(turn_cycles) }
  }
}

// The accounts and the archive have just what happened.
pub spec fn Roster.is_true(self, rounds: [Round]) -> Bool {
  @ended.is_true(rounds) and every held in @slots {
    if held is some(each) { each.account.has_true_parts(rounds) }
  }
}

// No task is in any other region, or has ever run in one.
pub spec fn Roster.keeps_to(self, known: [Region]) -> Bool {
  (every cycle in @ended.past { are_among(cycle.nest, known) }) and every held in @slots {
    if held is some(each) { each.account.keeps_to(known) }
  }
}

// The task has taken a slot that was empty, and no other task has changed.
pub spec fn Roster.adds_only(self, before: Roster, task: Task) -> Bool {
  identical(self, Roster {
    ..before,
    tasks_added: @tasks_added,
    slots: @slots,
    free_slots: @free_slots,
  })
    and before.held(task) is none
    and @keeps_other_slots(before, task)
}

// There's one more slot if they were all taken, and otherwise as many as before.
pub spec fn Roster.grows_only_if_full(self, before: Roster) -> Bool {
  @slots.size == before.slots.size + Int(every held in before.slots { held is not none })
}

// Only the task's slot and the archive have changed, and which slots are free.
pub spec fn Roster.ends_only(self, before: Roster, task: Task) -> Bool {
  identical(self, Roster { ..before, slots: @slots, free_slots: @free_slots, ended: @ended })
    and @slots.size == before.slots.size
    and @keeps_other_slots(before, task)
}

// Only the task's account has changed.
pub spec fn Roster.changes_only(self, before: Roster, task: Task) -> Bool {
  identical(self, Roster { ..before, slots: @slots })
    and @slots.size == before.slots.size
    and @keeps_other_slots(before, task)
}

spec fn Roster.keeps_other_slots(self, before: Roster, task: Task) -> Bool {
  every slot: Int {
    slot == task.slot or identical(@held_at(slot), before.held_at(slot))
  }
}

// The account in the task's slot, which is its own until it ends.
pub spec fn Roster.held(self, task: Task) -> Account? { @held_at(task.slot)?.account }

pub spec fn Roster.past(self, task: Task) -> [Cycle] { @past_at(task.slot) }

pub spec fn Roster.entered(self, task: Task) -> [Region] { @entered_at(task.slot) }

pub spec fn Roster.nest(self, task: Task) -> [Region] {
  if @held(task) is some(held) { held.marks.nest } else { [] }
}

spec fn Roster.past_at(self, slot: Int) -> [Cycle] {
  if @held_at(slot) is some(held) { held.account.whole.past } else { [] }
}

spec fn Roster.entered_at(self, slot: Int) -> [Region] {
  if @held_at(slot) is some(held) { held.account.marks.entered } else { [] }
}

spec fn Roster.held_at(self, slot: Int) -> Tenant? {
  if 0 <= slot < @slots.size { @slots[slot] } else { none }
}
