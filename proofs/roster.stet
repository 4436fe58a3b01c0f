part of roster

// A rising list of the chosen tasks' slots has each of them once.
proof fn lists_chosen_slots(roster: Roster, slots: [Int], tasks: Tasks, count: Int) {
  require count >= 0, slots.strictly_sorted((a, b) => a < b)
  require every slot in slots { 0 <= slot < count and roster.is_chosen(tasks, slot) }
  require every slot in 0..count {
    if roster.is_chosen(tasks, slot) { slots.has(slot) }
  }

  decreases count

  claim slots == roster.chosen_below(tasks, count)

  if count > 0 {
    if roster.is_chosen(tasks, count - 1) {
      // The list rises, so that slot can only be its last.
      prove slots.last() == count - 1
      lists_chosen_slots(roster, slots[..slots.size - 1], tasks, count - 1)
    } else {
      lists_chosen_slots(roster, slots, tasks, count - 1)
    }
  }
}

// What one task ran joins the cycles of the chosen tasks in the first few slots, just once.
proof fn work_joins_first_slots(
  before: Roster,
  after: Roster,
  task: Task,
  piece: Work,
  tasks: Tasks,
  part: Part,
  few: Int,
) {
  require few >= 0, before.past(task).is_prefix_of(after.past(task))
  require history.gains(before.past(task), after.past(task), piece, true)
  require stays_in(after.past(task), before.past(task).size, after.nest(task))
  require every slot in 0..few {
    after.is_chosen(tasks, slot) == before.is_chosen(tasks, slot)
  }

  require every other in 0..few {
    other == task.slot or after.past_at(other) == before.past_at(other)
  }

  decreases few

  spec slots = after.chosen_below(tasks, few)

  claim slots == before.chosen_below(tasks, few)
  claim history.gains(
    in_part(before.pasts(slots), part),
    in_part(after.pasts(slots), part),
    piece,
    task.slot < few and after.is_chosen(tasks, task.slot) and part.covers(after.nest(task)),
  )

  if few > 0 {
    work_joins_first_slots(before, after, task, piece, tasks, part, few - 1)
    history.work_joins_part(before.past(task), after.past(task), piece, after.nest(task), part)
    earlier = after.chosen_below(tasks, few - 1)
    if after.is_chosen(tasks, few - 1) {
      prove slots == earlier + [few - 1]
      prove before.pasts(slots) == before.pasts(earlier) + before.past_at(few - 1)
      prove after.pasts(slots) == after.pasts(earlier) + after.past_at(few - 1)
    }
  }
}

pub proof fn work_joins_chosen(
  before: Roster,
  after: Roster,
  task: Task,
  piece: Work,
  tasks: Tasks,
  part: Part,
) {
  require before.has(task), after.has(task), after.changes_only(before, task)
  require before.past(task).is_prefix_of(after.past(task))
  require history.gains(before.past(task), after.past(task), piece, true)
  require stays_in(after.past(task), before.past(task).size, after.nest(task))

  claim history.gains(
    before.chosen(tasks, part),
    after.chosen(tasks, part),
    piece,
    tasks.includes(task.index) and part.covers(after.nest(task)),
  )

  work_joins_first_slots(before, after, task, piece, tasks, part, after.slots.size)
}

// The tasks in the first few slots lose just the cycles and entries of the one that ended.
proof fn empties_one_slot(before: Roster, after: Roster, task: Task, few: Int) {
  require few >= 0, before.has(task)
  require after.held_at(task.slot) is none, after.keeps_other_slots(before, task)
  decreases few

  spec were = before.chosen_below(:all, few)
  spec are = after.chosen_below(:all, few)

  claim every cycle: Cycle {
    before.pasts(were).count_of(cycle)
      == after.pasts(are).count_of(cycle)
        + if task.slot < few { before.past(task).count_of(cycle) } else { 0 }
  }

  claim every region: Region {
    were.sum(slot => before.entered_at(slot).count_of(region))
      == are.sum(slot => after.entered_at(slot).count_of(region))
        + if task.slot < few { before.entered(task).count_of(region) } else { 0 }
  }

  if few > 0 {
    empties_one_slot(before, after, task, few - 1)
    takes_one_more_slot(before, few - 1)
    takes_one_more_slot(after, few - 1)
  }
}

// An empty slot adds nothing, so it makes no difference that it isn't chosen.
proof fn takes_one_more_slot(roster: Roster, at: Int) {
  require at >= 0

  spec fewer = roster.chosen_below(:all, at)
  spec more = roster.chosen_below(:all, at + 1)

  claim roster.pasts(more) == roster.pasts(fewer) + roster.past_at(at)
  claim every region: Region {
    more.sum(slot => roster.entered_at(slot).count_of(region))
      == fewer.sum(slot => roster.entered_at(slot).count_of(region))
        + roster.entered_at(at).count_of(region)
  }

  if roster.is_chosen(:all, at) { prove more == fewer + [at] } else { prove more == fewer }
}

pub proof fn ending_keeps_cycles(before: Roster, after: Roster, task: Task, part: Part) {
  require before.has(task), after.held(task) is none, after.ends_only(before, task)
  require after.ended.past == before.ended.past + before.past(task)

  claim is_permutation(after.chosen(:all, part), before.chosen(:all, part))

  empties_one_slot(before, after, task, after.slots.size)
  was = before.ended.past + before.pasts(before.chosen_slots(:all))
  now = after.ended.past + after.pasts(after.chosen_slots(:all))
  prove is_permutation(now, was)
}

pub proof fn ending_keeps_entries(before: Roster, after: Roster, task: Task, region: Region) {
  require before.has(task), after.held(task) is none, after.ends_only(before, task)
  require after.ended.entered == before.ended.entered + before.entered(task)

  claim after.chosen_entries(:all, region) == before.chosen_entries(:all, region)

  empties_one_slot(before, after, task, after.slots.size)
}

pub proof fn parts_are_of_whole(roster: Roster, tasks: Tasks, known: [Region]) {
  require roster.keeps_to(known)

  spec run = roster.chosen(tasks, :whole)

  claim every part: Part { roster.chosen(tasks, part) == in_part(run, part) }
  claim every cycle in run { are_among(cycle.nest, known) }

  prove run == roster.ended_past(tasks) + roster.pasts(roster.chosen_slots(tasks))
}
