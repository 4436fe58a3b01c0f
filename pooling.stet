// Adds up the counts and entries of the tasks that a caller chose.

part of roster

// Whose cycles to read. A task that's listed twice counts once, and `all` includes the ended ones.
pub type Tasks = one(Task) | listed(List<Task>) | all

pub fn Roster.has_all(self, tasks: Tasks) -> Bool {
  match tasks {
    :one(task) => @has(task)
    :listed(list) => list.all(task => @has(task))
    :all => true
  }
}

// What the tasks have counted in one part of their runs, as a single ledger.
pub fn Roster.pooled(self, tasks: Tasks, part: Part, rounds: [Round]) -> Ledger {
  proved require @has_all(tasks) and @is_true(rounds)

  claim result.past == @chosen(tasks, part) and result.has_true_tallies(rounds)

  var pool = if tasks is :all { @ended.ledger(part, rounds) } else { Ledger(rounds) }
  slots = @slots_of(tasks)
  for at, slot in slots {
    invariant pool.past == in_part(@ended_past(tasks) + @pasts(slots[..at]), part)

    spec before = pool
    added = account_at(@slots, slot).ledger(part)
    pool.add(added)
    proof ledger.pooling_keeps_true(pool, before, added, rounds)
  }

  pool
}

pub fn Roster.entry_count(self, tasks: Tasks, region: Region) -> Int {
  proved require @has_all(tasks)

  ended = if tasks is :all { @ended.entry_count(region) } else { 0 }
  ended + @slots_of(tasks).sum(slot => account_at(@slots, slot).marks.entry_count(region))
}

fn Roster.slots_of(self, tasks: Tasks) -> List<Int> {
  proved require @has_all(tasks)

  claim result == @chosen_slots(tasks) by { lists_chosen_slots(self, result, tasks, @slots.size) }

  match tasks {
    :one(task) => [task.slot]
    :listed(list) => {
      var slots = stand_ins.sorted(list.map(task => Int(task.slot)))
      slots.dedup()
      slots
    }
    :all => List.filled_by(@slots.size, slot => slot).filter(slot => @slots[slot] is not none)
  }
}

// The cycles that the tasks have run in this part, one task after another.
pub spec fn Roster.chosen(self, tasks: Tasks, part: Part) -> [Cycle] {
  in_part(@ended_past(tasks) + @pasts(@chosen_slots(tasks)), part)
}

// How many times the tasks have entered the region.
pub spec fn Roster.chosen_entries(self, tasks: Tasks, region: Region) -> Int {
  ended = if tasks is :all { @ended.entered.count_of(region) } else { 0 }
  ended + @chosen_slots(tasks).sum(slot => @entered_at(slot).count_of(region))
}

spec fn Roster.ended_past(self, tasks: Tasks) -> [Cycle] {
  if tasks is :all { @ended.past } else { [] }
}

// The slot of each chosen task that's still going, once.
spec fn Roster.chosen_slots(self, tasks: Tasks) -> [Int] { @chosen_below(tasks, @slots.size) }

spec fn Roster.chosen_below(self, tasks: Tasks, end: Int) -> [Int] {
  range_list(0, end).filter(slot => @is_chosen(tasks, slot))
}

spec fn Roster.is_chosen(self, tasks: Tasks, slot: Int) -> Bool {
  @held_at(slot) is some(held) and tasks.includes(held.index)
}

pub spec fn Tasks.includes(self, index: Int) -> Bool {
  match self {
    :one(task) => task.index == index
    :listed(list) => any task in list { task.index == index }
    :all => true
  }
}

spec fn Roster.pasts(self, slots: [Int]) -> [Cycle] { slots.flat_map(slot => @past_at(slot)) }
