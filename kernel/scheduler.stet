// Gives the tasks turns, in the order in which they were started.
part of evict

// A new task has the routine that it will call, and the input for it.
type State = new(u32, Int) | ready | ended

type Task {
  id: TaskId = 0,
  state: State = :ended,
  frames: List<Frame> = [],
  // The frames' slots, end to end.
  slots: List<Int> = [],
}

// Runs one task until it needs the kernel or its turn is over, and returns the ticks that passed.
fn Kernel.run_slice(edit self, limit: Size) -> Size {
  ticks = @run_task(@turns[0], min(limit, @turn_left))
  @turn_left -= ticks
  if @turn_left == 0 or @tasks[@turns[0]].state is :ended { @pass_turn() }
  ticks
}

// Moves on to the next task, and recycles those that have ended as they come up.
fn Kernel.pass_turn(edit self) {
  if @tasks[@turns[0]].state is not :ended and @turns.pop_front() is some(index) {
    @turns.push_back(index)
  }

  while @turns.first() is some(index) and @tasks[index].state is :ended {
    @spare_tasks.push(index)
    @turns.pop_front()
  }

  @turn_left = @settings.turn
}

fn Kernel.run_task(edit self, index: Size, budget: Size) -> Size {
  if @tasks[index].state is :new(routine, input) {
    @tasks[index].state = :ready
    @enter(index, routine, input)
  }

  edit task = @tasks[index]
  edit frame = task.frames[task.frames.size - 1]
  code = @scripts[frame.script].code
  stop = machine.execute(code, frame.position, edit task.slots[frame.base..], budget)
  frame.position = stop.position
  @now += stop.ticks

  match stop.trap {
    :out_of_ticks => {}
    :fault(fault) => @handle_fault(index, fault)
    :call(call) => {
      frame.result_slot = call.to
      @enter(index, call.routine, task.slots[frame.base + call.input])
    }
    :finish(result) => @leave(index, result)
  }

  stop.ticks
}
