// The kernel's state. The other files in this folder each do one of its jobs.
part of evict

type RoutineEntry { name: Text, built_in: Size, add_on: Size? = none }

// All that changes as tasks run. It's apart from Kernel, whose claims have to hold whenever it's
// passed to a function, so that a helper can do just a part of a change.
type Core {
  settings: Settings,
  memory: Memory,
  // For proofs, what memory's words would be if no unfinished add-on had changed them.
  committed: ProofOnly<List<Int>>,
  // For each block in use, the add-on whose allowance it counts against.
  charged_to: List<Size?>,
  scripts: List<Script> = [],
  routines: List<RoutineEntry> = [],
  // An add-on stays here when it's replaced, since a task may still be running it.
  add_ons: List<AddOn> = [],
  // A task's place in this list is reused, with its memory, once the task has ended.
  tasks: List<Task> = [],
  spare_tasks: List<Size> = [],
  // A round for each priority, up to the highest that has been used.
  rounds: List<Round>,
  // The highest priority of any unfinished task, or 0 if there is none. Its round has the turn.
  top: Priority = 0,
  // The regions whose locks have waiters, and when to look at them next.
  watched: SortedMap<u32, ()> = SortedMap(),
  next_check: Int = Int.max_value(),
  // Whether a task may have become, or stopped being, as urgent as the top priority since the locks
  // were last paused and resumed.
  has_urgency_changed: Bool = false,
  // For proofs, how things stood then.
  last_look: ProofOnly<Look> = proof_only(Look { tasks: [], areas: [] }),
  // For proofs, the first region that evict_hogs has yet to look at, while it's running.
  unchecked_from: ProofOnly<Int?> = proof_only(none),
  // The regions whose locks may have waiters and a holder that's waiting outside any add-on, and
  // the stalls that there were among them after the last slice.
  chained: Set<u32> = Set(),
  stalls: List<Stall> = [],
  // The tasks that have yet to be overdue, by when they're due, then their numbers and places.
  deadlines: SortedMap<(Int, Int, Size), ()> = SortedMap(),
  // The overdue tasks that are waiting for each region, if it has any.
  overdue_waiters: Map<u32, Set<Size>> = Map(),
  events: List<Event> = [],
  now: Int = 0,
}

fn Core.new(settings: Settings) -> Core {
  memory = Memory(settings.blocks, settings.block_words)
  Core {
    settings,
    committed: proof_only(memory.words),
    memory,
    charged_to: List.filled(settings.blocks, none),
    rounds: [Round { turn_left: settings.turn }],
  }
}
