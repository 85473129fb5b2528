// Gives turns to the tasks of the highest priority, in a round. A task goes to the back when its
// turn is over, and a new one joins the back of the round as it then stands.
//
// A task that's waiting for a lock lends its turn to the holder. So the holder gets a fair chance
// to finish, and the waiter carries on as soon as it has.
part of evict

// The tasks of one priority. The first has the turn, and keeps what's left of it while a higher
// priority runs.
type Round { turns: Deque<Size> = Deque(), turn_left: Size }

fn Core.round(self) -> edit Round { @rounds[@top] }

fn Core.join_round(edit self, index: Size) {
  spec joined = (old @tasks)[index].priority
  claim identical(self, Core {
    ..old self,
    rounds: @rounds,
    top: @top,
    has_urgency_changed: @has_urgency_changed,
  })

  claim @top == max(old @top, joined)
    and @has_urgency_changed == (old @has_urgency_changed or joined > old @top)
  claim @rounds.size == max(old @rounds.size, joined + 1) and every at, round in @rounds {
    was = if at < old @rounds.size { (old @rounds)[at].turns.items() } else { [] }
    round.turns.items() == if at == joined { was + [index] } else { was }
  }

  priority = @tasks[index].priority
  while @rounds.size <= priority { @rounds.push(Round { turn_left: @settings.turn }) }
  @rounds[priority].turns.push_back(index)
  if priority > @top { @set_top(priority) }
}

fn Core.set_top(edit self, priority: Priority) {
  @top = priority
  @has_urgency_changed = true
}

// Runs one task until it needs the kernel or its turn is over, and returns the ticks that passed.
fn Core.run_slice(edit self, limit: Size) -> Size {
  proved require @is_sound() and @is_up_to_date() and @no_deadline_is_due()
  proved require @turn_is_live()
  claim @is_sound() and @is_up_to_date() and @turn_is_live()
  claim none_outstays(@tasks, @memory.areas)
  claim @no_deadline_is_due() and none_delays_the_overdue(@tasks, @memory.areas, @now)

  if @has_urgency_changed { @update_pauses() }

  // No lock's time runs while its holder is less urgent than another task, and every other lock's
  // does.
  prove pauses_are_right(@tasks, @memory.areas, @top) by { @last_look_is_enough() }

  owner = @round().turns[0]
  until = min(@next_check, @next_deadline())
  budget = @within_stall_limits(min(min(limit, @round().turn_left), until - @now))
  ticks = if @runner_for(owner) is some(runner) {
    @run_task(runner, budget)
  } else {
    @now += budget
    budget
  }

  // An add-on's own locks come first, since an abort for one of those disables it.
  @charge_stalls(began: @now - ticks)
  if @now >= @next_check { @evict_hogs() }
  proof @stalls_are_watched()
  if not @chained.is_empty() { @abort_expired_stalls() }
  proof @delays_are_noted()
  if not @deadlines.is_empty() or not @overdue_waiters.is_empty() { @enforce_deadlines() }
  @round().turn_left -= ticks
  if @round().turn_left == 0 or @tasks[owner].state is :ended { @pass_turn() }
  proof @first_has_top_priority()
  ticks
}

// Returns the task that will use this one's turn, or none if it's behind a deadlock that a time
// limit has yet to break. This is Brent's way of finding a cycle.
fn Core.runner_for(self, index: Size) -> Size? {
  claim if result is some(found) { lends_to(@tasks, @memory.areas, index, found) }

  var runner = index, landmark = index, steps: Size = 0
  while @blocker_of(runner) is some(holder) {
    if holder == landmark { return none }
    runner = holder
    steps += 1
    if steps.is_power_of_two() { landmark = holder }
  }

  runner
}

// Moves on to the next task, or down to the next priority that has one.
fn Core.pass_turn(edit self) {
  proved require @is_sound()
  claim @is_sound() and @turn_is_live()
  claim every key: (Int, Int, Size) {
    if @deadlines.has(key) { (old @deadlines).has(key) }
  }

  edit round = @rounds[@top]
  if @tasks[round.turns[0]].state is not :ended and round.turns.pop_front() is some(index) {
    round.turns.push_back(index)
  }

  round.turn_left = @settings.turn
  loop {
    @recycle_ended()
    if @top == 0 or not @round().turns.is_empty() { return }
    @set_top(@top - 1)
  }
}

// A task may end on a lent turn, so it's only recycled when it comes up in its own round.
fn Core.recycle_ended(edit self) {
  proved require @is_sound()
  claim @is_sound()
  claim every key: (Int, Int, Size) {
    if @deadlines.has(key) { (old @deadlines).has(key) }
  }

  claim if @round().turns.items().first() is some(index) { @tasks[index].state is not :ended }

  edit round = @rounds[@top]
  while round.turns.first() is some(index) and @tasks[index].state is :ended {
    if @tasks[index].deadline_key(index) is some(key) { _ = @deadlines.remove(key) }
    @spare_tasks.push(index)
    round.turns.pop_front()
    round.turn_left = @settings.turn
  }
}

fn Core.run_task(edit self, index: Size, budget: Size) -> Size {
  proved require @is_sound() and index < @tasks.size and @tasks[index].state is not :waiting(_)

  // While a task is unfinished, no task of lower priority runs, except on a turn that's lent to it.
  proved require @may_run(index)

  claim @is_sound()
  claim @now == old @now + result and result <= budget
  claim @next_check == old @next_check or @next_check >= @now

  if @tasks[index].state is :new(routine, input) {
    @tasks[index].state = :ready
    @enter(index, routine, input)
  }

  stop = @interpret(index, budget)
  match stop.trap {
    :end_of_slice => {}
    :log_full => @abort_for_full_log(index)
    :fault(fault) => @handle_fault(index, fault)
    :allocate(region, to) => if @allocate(index, region) is some(block) {
      @complete_instruction(index, output: (to, block))
    }
    :free(region, block) => if @free(index, region, block) { @complete_instruction(index) }
    :lock(region) => @lock(index, region)
    :unlock(region) => @unlock(index, region)
    :call(call) => @call(index, call)
    :finish(result) => @leave(index, result)
  }

  @abort_if_out_of_ticks(index)
  stop.ticks
}

// Moves a task past the instruction that trapped, and puts any output in its slot.
inline fn Core.complete_instruction(edit self, index: Size, output: (script.Slot, Int)? = none) {
  proved require @is_sound() and @is_ready(index)
  claim @is_sound()

  if output is some((to, value)) { @tasks[index].slot(to) = value }
  @tasks[index].complete_instruction()
  proof @is_sound_by_parts()  // For importers.
}

// Runs a task's innermost frame until it needs the kernel, within the limits of all of its add-ons.
inline fn Core.interpret(edit self, index: Size, budget: Size) -> machine.Stop {
  proved require @is_sound() and index < @tasks.size and @tasks[index].state is not :waiting(_)
  claim @is_sound() and @is_ready(index) and not @tasks[index].frames.is_empty()
  claim if result.trap is :log_full { @tasks[index].log_is_full() }
  claim if result.trap is :allocate(region, _) | :free(region, _) {
    holds(@memory.areas, index, region)
  }

  claim if result.trap is :free(region, block) { @memory.has_block_in(region, block) }
  claim @now == old @now + result.ticks and result.ticks <= budget
  claim if not @tasks[index].transactions.is_empty() { @committed == old @committed }

  edit task = @tasks[index]
  limits = machine.Limits {
    task: index,
    ticks: min(budget, task.ticks_left() else budget),
    undo_entries: task.undo_limit(),
  }

  edit frame = task.frames[task.frames.size - 1]
  stop = machine.execute(
    @scripts[frame.script].code,
    frame.position,
    edit task.slots[frame.base..],
    edit @memory,
    edit task.undo,
    edit task.scratch,
    limits,
  )

  frame.position = stop.position
  task.ticks_used += stop.ticks
  @now += stop.ticks
  if limits.is_outside_add_ons() { @note_committed(index) }

  proof @is_sound_by_parts()
  stop
}
