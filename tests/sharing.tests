// Requests that share one Juggler, in the way that README.md shows.

import cores
import juggler { Juggler, Task, Total, Work }
import tasks
import ./helpers { pinned_instructions }

locked port Counters = Juggler { add_task, has_task, run, end_task, read_part }

// Returns whether the work was run.
fn run_if_going(request: Task, work: Work) -> Bool {
  atomic Counters {
    is_going = Counters.has_task(request)
    if is_going { Counters.run(request, work) }
    is_going
  }
}

fn end_if_going(request: Task) {
  atomic Counters {
    if Counters.has_task(request) { Counters.end_task(request) }
  }
}

fn all_instructions() -> Total {
  Counters.read_part(:all, :whole, [:instructions]).total(:instructions)
}

test "a timeout and a reply can both try to end a request" {
  simulate(only: [], () => with Counters = Juggler([pinned_instructions]) {
    request = Counters.add_task()
    Counters.run(request, Work(100, [(:instructions, 300)]))
    cores.map(["timeout", "reply"], _ => tasks.isolated(() => end_if_going(request)))
    expect not Counters.has_task(request) and all_instructions() == :exact(300)
  })
}

test "work that comes as a request ends is counted in full or not at all" {
  (late, little) = (Work(100, [(:instructions, 300)]), Work(10, [(:instructions, 7)]))
  simulate(only: [], () => with Counters = Juggler([pinned_instructions]) {
    (request, other) = (Counters.add_task(), Counters.add_task())
    ran = cores.map(["work", "timeout", "reply", "other"], caller => match caller {
      "work" => run_if_going(request, late)
      "other" => run_if_going(other, little)
      else => {
        end_if_going(request)
        false
      }
    })

    expect ran[3] and not Counters.has_task(request)
    expect all_instructions() == :exact(if ran[0] { 307 } else { 7 })
  })
}
