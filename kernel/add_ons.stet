// The add-ons that have been installed: which one a call gets, and how one is disabled.
part of evict

type AddOn {
  name: Text,
  script: Size,
  allowance: Allowance,
  blocks_held: Size = 0,
  is_disabled: Bool = false,
}

// Returns the add-on that should handle a task's call, if any should. An add-on that calls its own
// routine gets the built-in script, which also keeps add-ons from recursing. So does any call
// of an overdue task.
fn Core.add_on_for(self, index: Size, routine: u32) -> Size? {
  add_on = try @routines[routine].add_on
  task = @tasks[index]
  is_running = task.transactions.any(outer => task.frames[outer.depth].routine == routine)
  if is_running or task.is_overdue or @add_ons[add_on].is_disabled { none } else { add_on }
}

// Aborts an add-on's calls in every task, in order of task number, and lets no more of them start.
fn Core.disable(edit self, add_on: Size) {
  proved require @is_sound()
  claim @is_sound() and @only_aborted(old self)
  claim @add_ons.size == old @add_ons.size and every at, each in @add_ons {
    each.is_disabled == ((old @add_ons)[at].is_disabled or at == add_on)
  }

  // A task that isn't inside this add-on loses no call.
  claim every at, was in old @tasks {
    was.transactions.any(each => each.add_on == add_on)
      or @tasks[at].transactions.size == was.transactions.size
  }

  var inside = List<Size>()
  for priority, round in @rounds {
    invariant every at, task in @tasks {
      if task.priority < priority and task.level_of(add_on) is not none { inside.has(at) }
    }

    for place, index in round.turns {
      invariant every at, task in @tasks {
        if (task.priority < priority or round.turns.items()[..place].has(at))
            and task.level_of(add_on) is not none {
          inside.has(at)
        }
      }

      if @tasks[index].level_of(add_on) is not none { inside.push(index) }
    }
  }

  inside.sort_by(index => Int(@tasks[index].id))
  prove every at, task in @tasks {
    if task.level_of(add_on) is not none { inside.has(at) }
  }

  for done, index in inside {
    // Each task that's still inside the add-on has yet to be visited.
    invariant every at, task in @tasks {
      if task.transactions.any(each => each.add_on == add_on) { inside[done..].has(at) }
    }

    invariant @is_sound() and @only_aborted(old self)

    level = @tasks[index].level_of(add_on) else panic("an abort only ends calls in its own task")
    @abort(index, level, :disabled_elsewhere)
  }

  @add_ons[add_on].is_disabled = true
}

fn Task.level_of(self, add_on: Size) -> Size? {
  @transactions.find_where(each => each.add_on == add_on)
}
