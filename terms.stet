// The terms that juggler.stet's claims are written in. Callers can use the `pub` ones in their own.

part of juggler

pub type Cycle = history.Cycle

// How many tasks have been added, including the ended ones.
pub spec fn Juggler.task_count(self) -> Int { @roster.tasks_added }

// The Juggler doesn't have the task, and won't give its index to any later one.
pub spec fn Juggler.is_gone(self, task: Task) -> Bool {
  not @has_task(task) and task.index < @task_count()
}

pub spec fn Juggler.all_regions(self) -> [Region] { @regions }

pub spec fn Juggler.turn_length(self) -> Int { @turn_cycles }

// How many times a task gets through all the rounds in this many cycles.
pub spec fn Juggler.laps(self, cycles: Int) -> Int { cycles / (@rounds.size * @turn_cycles) }

// Some round has all of the events on the counters.
pub spec fn Juggler.can_read(self, wanted: [Event]) -> Bool {
  any round in @rounds { counts_all(round.assignment, wanted) }
}

pub spec fn Juggler.always_counts(self, event: Event) -> Bool {
  every round in @rounds { counts(round.assignment, event) }
}

// Every cycle that the task has run. This, `nest`, `entered` and `initial` are only for a task
// that's still going.
pub spec fn Juggler.past(self, task: Task) -> [Cycle] { @roster.past(task) }

// The regions that the task is in, outermost first.
pub spec fn Juggler.nest(self, task: Task) -> [Region] { @roster.nest(task) }

// The region of each entry that the task has made.
pub spec fn Juggler.entered(self, task: Task) -> [Region] { @roster.entered(task) }

// The cycles that the tasks have run in this part, one task after another.
pub spec fn Juggler.chosen(self, tasks: Tasks, part: Part) -> [Cycle] {
  @roster.chosen(tasks, part)
}

// How many times the tasks have entered the region.
pub spec fn Juggler.chosen_entries(self, tasks: Tasks, region: Region) -> Int {
  @roster.chosen_entries(tasks, region)
}

// The task's rotation before it drew any turn.
spec fn Juggler.initial(self, task: Task) -> Rotation? {
  if @roster.held(task) is some(held) { held.initial } else { none }
}

// No cycle has passed, no turn has moved and no other task has changed.
spec fn Juggler.differs_only_in_marks(self, before: Juggler, task: Task) -> Bool {
  identical(self, Juggler { ..before, roster: @roster })
    and @roster.changes_only(before.roster, task)
    and @roster.held(task) is some(now)
    and before.roster.held(task) is some(earlier)
    and now.has_same_run(earlier)
    and every each: Task {
      @has_task(each) == before.has_task(each) and @past(each) == before.past(each)
    }
}

// These three let the laws of proved.stet name private fields.
internal spec fn Juggler.all_tasks(self) -> Roster { @roster }

internal spec fn Juggler.all_groups(self) -> [Group] { @groups }

internal spec fn Juggler.all_rounds(self) -> [Round] { @rounds }
