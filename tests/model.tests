// A slow, plain kernel to compare the real one with. It shares none of its code, and has no undo
// log: an add-on's changes are drafts that its call keeps to itself, and an abort just drops the
// call.
import evict {
  Abort, Allowance, Event, Failure, Fault, Outcome, Priority, Reason, Resource, TaskId,
}

import ./scripts { Place, Statement, Value, block_words, line_of, region_words, regions }

pub data AddOn {
  name: Text,
  script: List<Statement>,
  allowance: Allowance,
  is_disabled: Bool = false,
}

pub data Routine { built_in: List<Statement>, add_on: Size? = none }

// A cell is a region's word, a block's word, or the region that a block is in, which is -1 if none.
type Cell = word(Size, Int) | inside(Int, Int) | home(Int)

data Draft { region: Size, cell: Cell, value: Int }

data Call {
  routine: Size,
  add_on: Size?,
  input: Int,
  variables: List<Int>,
  position: Size = 0,
  ticks_used: Int = 0,
  locks: List<Size> = [],
  drafts: List<Draft> = [],
}

data Task {
  first_call: (Size, Int)?,
  priority: Priority,
  // The ticks that are left of its deadline, as of the end of the last tick.
  time_left: Int?,
  turn_used: Size = 0,
  calls: List<Call> = [],
  // The blocks that it would give back if it failed, oldest first.
  scratch: List<Int> = [],
}

pub type Model {
  turn: Size,
  time_limits: List<Size>,
  reserve: Size,
  pub routines: List<Routine> = [],
  pub add_ons: List<AddOn> = [],
  pub readonly free: List<Int>,
  charged_to: Map<Int, Size> = Map(),
  cells: Map<Cell, Int> = Map(),
  tasks: List<Task> = [],
  // The unfinished tasks. The first of the highest priority has the turn.
  pub readonly turns: List<Size> = [],
  queues: List<List<Size>> = [[], [], []],
  // Each tick for which a lock's holder has kept somebody waiting and been the most urgent, with
  // its outermost add-on then, or the add-on that was blocking it.
  waited: List<List<Size?>> = [[], [], []],
  pub readonly now: Int = 0,
  pub events: List<Event> = [],
}

pub fn Model.new(turn: Size, time_limits: [Size], blocks: Size, reserve: Size) -> Model {
  Model {
    turn,
    time_limits: copy time_limits,
    reserve,
    free: List.filled_by(blocks, i => blocks - i),
  }
}

pub fn Model.start(edit self, routine: Size, input: Int, priority: Priority, deadline: Int?) {
  @turns.push(@tasks.size)
  @tasks.push(Task { first_call: (routine, input), priority, time_left: deadline })
}

// Returns false if it's refused. Earlier drafts of that word are still changes, but whoever reads
// or applies one gets the new value.
pub fn Model.set_word(edit self, region: Size, index: Int, value: Int) -> Bool {
  if not 0 <= index < region_words { return false }
  @cells[:word(region, index)] = value
  for edit task in @tasks {
    for edit call in task.calls {
      for edit draft in call.drafts {
        if draft.cell == :word(region, index) { draft.value = value }
      }
    }
  }

  true
}

pub fn Model.tick(edit self) {
  top = @turns.map(task => @tasks[task].priority).max() else return
  owner = @turns.first_where(task => @tasks[task].priority == top) else panic("some task has it")
  runner = @end_of_chain(owner)
  if runner is some(task) and @tasks[task].first_call.take() is some((routine, input)) {
    @call(task, routine, input)
  }

  @now += 1
  for region in 0..regions {
    if not @queues[region].is_empty() and @holder(region) is some(task) and @urgency(task) == top {
      blocking = @blocking_call(region).map(((other, depth)) => @tasks[other].calls[depth].add_on)
      @waited[region].push(blocking else @outermost_add_on(task))
    }
  }

  if runner is some(task) {
    for edit call in @tasks[task].calls { call.ticks_used += 1 }
    @execute(task) catch reason { @stop(task, reason) }
    while @out_of_ticks(task) is some(depth) { @run_out(task, depth, :ticks) }
  }

  for region in 0..regions { @enforce_time_limit(region) }
  for edit task in @tasks { task.time_left = task.time_left.map(ticks => ticks - 1) }
  while @enforce_along_a_chain() or @enforce_a_deadline() {}

  @tasks[owner].turn_used += 1
  if @turns.has(owner) and @tasks[owner].turn_used == @turn {
    @tasks[owner].turn_used = 0
    @turns.retain(task => task != owner)
    @turns.push(owner)
  }
}

pub fn Model.holder(self, region: Size) -> Size? {
  @tasks.find_where(task => task.calls.any(call => call.locks.has(region)))
}

pub fn Model.visible_data(self, blocks: Size) -> List<Int?> {
  var seen = List<Int?>()
  for region in 0..regions {
    for index in 0..region_words { seen.push(@committed(:word(region, index))) }
    for block in 1..=blocks {
      for index in 0..block_words {
        seen.push(
          if @committed(:home(block)) == region { @committed(:inside(block, index)) } else { none }
        )
      }
    }
  }

  seen
}

fn Model.committed(self, cell: Cell) -> Int {
  @cells.get(cell) else if cell is :home(_) { -1 } else { 1 }
}

fn Model.drafts(self, task: Size, from_depth: Size = 0) -> List<Draft> {
  @tasks[task].calls[from_depth..].flat_map(call => call.drafts)
}

fn Model.read(self, task: Size, cell: Cell) -> Int {
  @drafts(task).last_where(draft => draft.cell == cell)?.value else @committed(cell)
}

fn Model.top(self, task: Size) -> edit Call { @tasks[task].calls[@tasks[task].calls.size - 1] }

fn Model.script(self, call: Call) -> List<Statement> {
  if call.add_on is some(add_on) {
    @add_ons[add_on].script
  } else {
    @routines[call.routine].built_in
  }
}

// The depth of the task's innermost add-on that passes a test.
fn Model.innermost(self, task: Size, passes: fn(Size, Call, Allowance) -> Bool) -> Size? {
  for depth, call in reverse @tasks[task].calls {
    if call.add_on is some(add_on) and passes(depth, call, @add_ons[add_on].allowance) {
      return depth
    }
  }

  none
}

fn Model.add_on_depth(self, task: Size) -> Size? { @innermost(task, (_, _, _) => true) }

fn Model.outermost_add_on(self, task: Size) -> Size? {
  @tasks[task].calls.filter_map(call => call.add_on).first()
}

fn Model.blocker(self, task: Size) -> Size? {
  @holder(try @queues.find_where(queue => queue.has(task)))
}

fn Model.chain(self, task: Size) -> List<Size> {
  var chain: List<Size> = [task]
  while @blocker(chain[chain.size - 1]) is some(next) and not chain.has(next) { chain.push(next) }
  chain
}

fn Model.end_of_chain(self, task: Size) -> Size? {
  @chain(task).first_where(each => @blocker(each) is none)
}

fn Model.urgency(self, task: Size) -> Priority {
  behind = @turns.filter(other => @chain(other).has(task))
  behind.map(other => @tasks[other].priority).max() else panic("its own chain has it")
}

fn Model.value(self, task: Size, value: Value) -> Int {
  match value {
    :variable(variable) => @top(task).variables[variable]
    :number(number) => number
  }
}

fn Model.execute(edit self, task: Size) fails Reason {
  call = copy @top(task)
  match @script(call)[call.position] {
    :add(to, left, right) => @assign(task, to, @value(task, left) + @value(task, right))
    :divide(to, left, right) => {
      if @value(task, right) == 0 { fail :fault(:division_by_zero) }
      @assign(task, to, @value(task, left) / @value(task, right))
    }
    :jump_if_less(left, right, target) => {
      @top(task).position = if @value(task, left) < @value(task, right) {
        target
      } else {
        call.position + 1
      }
    }
    :lock(region) => @lock(task, region)
    :unlock(region) => {
      if @holder(region) != task { fail :fault(:not_locked) }
      @top(task).position += 1
      if call.locks.has(region) and not @drafts(task).any(draft => draft.region == region) {
        @top(task).locks.retain(held => held != region)
        @hand_over(region)
      }
    }
    :load(to, place) => @assign(task, to, @read(task, @cell(task, place)))
    :store(place, value) => {
      @change(task, Draft {
        region: place.region,
        cell: @cell(task, place),
        value: @value(task, value),
      })

      @top(task).position += 1
    }
    :allocate(to, region) => @assign(task, to, @allocate(task, region))
    :free(region, block) => {
      _ = @cell(task, Place { region, block, index: :number(0) })
      @change(task, Draft { region, cell: :home(@value(task, block)), value: -1 })
      @top(task).position += 1
    }
    :call(_, routine, input) => @call(task, routine, @value(task, input))
    :finish(value) => @finish(task, @value(task, value))
  }
}

fn Model.assign(edit self, task: Size, to: Size, value: Int) {
  @top(task).variables[to] = value
  @top(task).position += 1
}

fn Model.cell(self, task: Size, place: Place) -> Cell fails Reason {
  if @holder(place.region) != task { fail :fault(:not_locked) }
  index = @value(task, place.index)
  block = place.block.map(value => @value(task, value))
  if block is some(number) and @read(task, :home(number)) != place.region {
    fail :fault(:bad_block)
  }

  if not 0 <= index < (if block is none { region_words } else { block_words }) {
    fail :fault(:out_of_bounds)
  }

  if block is some(number) { :inside(number, index) } else { :word(place.region, index) }
}

fn Model.full_log(self, task: Size) -> Size? {
  @innermost(task, (depth, _, allowance) => @drafts(task, depth).size >= allowance.changes)
}

fn Model.out_of_ticks(self, task: Size) -> Size? {
  @innermost(task, (_, call, allowance) => call.ticks_used >= allowance.ticks)
}

// What the add-on at this depth has used in its present call, and what it's allowed.
fn Model.usage(self, task: Size, depth: Size, resource: Resource) -> (Int, Int) {
  call = @tasks[task].calls[depth]
  allowance = @add_ons[call.add_on else panic("it's an add-on")].allowance
  match resource {
    :ticks => (call.ticks_used, allowance.ticks)
    :changes => (@drafts(task, depth).size, allowance.changes)
  }
}

// The callee that takes the blame, if the add-on at this depth has run out.
fn Model.scapegoat(self, task: Size, depth: Size, resource: Resource) -> Size? {
  (used, allowed) = @usage(task, depth, resource)
  if used < allowed { return none }
  @innermost(task, (at, _, _) => {
    (its_use, its_allowance) = @usage(task, at, resource)
    at > depth and its_use * 2 > its_allowance
  })
}

// The add-on at this depth is the innermost that has run out.
fn Model.run_out(edit self, task: Size, depth: Size, resource: Resource) {
  if @scapegoat(task, depth, resource) is some(callee) {
    @abort(task, callee, :exhausted_caller(resource))
  } else {
    caller = @innermost(task, (at, _, _) => @scapegoat(task, at, resource) == depth)
    @abort(task, depth, if resource is :ticks { :out_of_ticks } else { :undo_log_full })
    if caller is none { return }
  }

  while @out_of_ticks(task) is some(at) { @abort(task, at, :exhausted_by_callee) }
}

fn Model.change(edit self, task: Size, draft: Draft) fails Reason {
  if @full_log(task) is not none { fail :undo_log_full }
  if @add_on_depth(task) is none { @apply(task, draft) } else { @top(task).drafts.push(draft) }
}

fn Model.apply(edit self, task: Size, draft: Draft) {
  @tasks[task].scratch.retain(block => match draft.cell {
    :word(_, _) => false
    :inside(stored_in, _) => stored_in == block
    :home(moved) => moved != block
  })

  @cells[draft.cell] = draft.value
  if draft.cell is :home(block) and draft.value == -1 { @give_back(block) }
}

fn Model.give_back(edit self, block: Int) {
  @free.push(block)
  _ = @charged_to.swap_remove(block)
}

fn Model.allocate(edit self, task: Size, region: Size) -> Int fails Reason {
  if @holder(region) != task { fail :fault(:not_locked) }
  payer = if @add_on_depth(task) is some(depth) { @tasks[task].calls[depth].add_on } else { none }
  if payer is some(add_on)
      and @charged_to.count((_, each) => each == add_on) >= @add_ons[add_on].allowance.blocks {
    fail :too_many_blocks
  }

  block = @free.last() else fail :fault(:out_of_memory)
  if payer is not none and @free.size - 1 < @reserve { fail :fault(:out_of_memory) }
  @change(task, Draft { region, cell: :home(block), value: region })
  @free.pop()
  if payer is some(add_on) { @charged_to[block] = add_on } else { @tasks[task].scratch.push(block) }
  for index in 0..block_words { @cells[:inside(block, index)] = 0 }
  block
}

fn Model.lock(edit self, task: Size, region: Size) fails Reason {
  if @holder(region) is some(holder) and holder != task {
    chain = @chain(holder)
    if chain.has(task) and chain.all(each => @add_on_depth(each) is none) { fail :fault(:deadlock) }
    @queues[region].push(task)
  } else {
    if @holder(region) is none { @top(task).locks.push(region) }
    @top(task).position += 1
  }
}

fn Model.hand_over(edit self, region: Size) {
  for task in 0..@tasks.size {
    @tasks[task].scratch = @tasks[task].scratch.filter(block => @committed(:home(block)) != region)
  }

  @waited[region].clear()
  if @queues[region].is_empty() { return }
  highest = @queues[region].map(waiter => @urgency(waiter)).max()
  next = @queues[region].first_where(waiter => @urgency(waiter) == highest) else panic("one has it")
  @queues[region].retain(waiter => waiter != next)
  @top(next).locks.push(region)
  @top(next).position += 1
}

fn Model.enforce_time_limit(edit self, region: Size) {
  if @queues[region].is_empty() { return }
  task = @holder(region) else panic("a lock with a queue has a holder")
  depth = @answers_for(task, region) else return
  running = @outermost_add_on(task)
  if @waited[region].count(add_on => add_on == running) >= @time_limits[region] {
    @abort(task, depth, :hogged_lock("region{region}"))
  }
}

fn Model.answers_for(self, task: Size, region: Size) -> Size? {
  calls = @tasks[task].calls
  taker = calls.find_where(call => call.locks.has(region)) else panic("some call has it")
  @innermost(task, (at, _, _) => at <= taker) else calls.find_where(call => call.add_on is not none)
}

// The task and depth of the add-on that's blocking a region's built-in holder, if another task
// waits.
fn Model.blocking_call(self, region: Size) -> (Size, Size)? {
  chain = @chain(try @holder(region))
  at = try chain.find_where(task => @add_on_depth(task) is not none)
  if at == 0 or @queues[region].all(waiter => waiter == chain[at]) { return none }
  wanted = @queues.find_where(queue => queue.has(chain[at - 1])) else panic("it's waiting")
  (chain[at], try @answers_for(chain[at], wanted))
}

// Returns whether it aborted an add-on.
fn Model.enforce_along_a_chain(edit self) -> Bool {
  for region in 0..regions {
    (task, depth) = @blocking_call(region) else continue
    blocking = @tasks[task].calls[depth].add_on
    if @waited[region].count(add_on => add_on == blocking) >= @time_limits[region] {
      @abort(task, depth, :blocked_holder("region{region}"))
      return true
    }
  }

  false
}

fn Model.is_overdue(self, task: Size) -> Bool {
  @tasks[task].time_left is some(ticks) and ticks <= 0
}

// Returns whether it aborted an add-on.
fn Model.enforce_a_deadline(edit self) -> Bool {
  for task in @turns.sorted() {
    if @is_overdue(task) and @delaying_call(task) is some((other, depth)) {
      @abort(other, depth, :overdue_task(TaskId(task + 1)))
      return true
    }
  }

  false
}

// The task and depth of the add-on that this task would abort, if it were overdue.
fn Model.delaying_call(self, task: Size) -> (Size, Size)? {
  chain = @chain(task)
  at = try chain.find_where(each => @add_on_depth(each) is not none)
  if at == 0 {
    return (task, try @tasks[task].calls.find_where(call => call.add_on is not none))
  }

  if @tasks[chain[at]].priority > @tasks[task].priority { return none }
  wanted = @queues.find_where(queue => queue.has(chain[at - 1])) else panic("it's waiting")
  (chain[at], try @answers_for(chain[at], wanted))
}

fn Model.call(edit self, task: Size, routine: Size, input: Int) {
  var add_on = if @is_overdue(task) { none } else { @routines[routine].add_on }
  if add_on is some(chosen) and @add_ons[chosen].is_disabled { add_on = none }
  if @innermost(task, (_, call, _) => call.routine == routine) is not none { add_on = none }
  @tasks[task].calls.push(Call { routine, add_on, input, variables: [input, 0, 0] })
}

fn Model.finish(edit self, task: Size, result: Int) {
  call = @tasks[task].calls.pop() else panic("a running task has a call")
  for draft in call.drafts {
    if @add_on_depth(task) is none { @apply(task, draft) } else { @top(task).drafts.push(draft) }
  }

  for region in call.locks {
    is_changed = @drafts(task).any(draft => draft.region == region)
    if is_changed { @top(task).locks.push(region) } else { @hand_over(region) }
  }

  if @tasks[task].calls.is_empty() { return @end(task, :finished(result)) }
  :call(to, _, _) = @script(@top(task))[@top(task).position] else panic("its caller is at a call")
  @assign(task, to, result)
}

fn Model.stop(edit self, task: Size, reason: Reason) {
  if reason is :undo_log_full and @full_log(task) is some(full) {
    return @run_out(task, full, :changes)
  }

  if @add_on_depth(task) is some(culprit) { return @abort(task, culprit, reason) }
  :fault(fault) = reason else panic("only an add-on has an allowance")
  call = copy @top(task)
  for block in @tasks[task].scratch.reversed() {
    @cells[:home(block)] = -1
    @give_back(block)
  }

  @drop_calls(task, 0)
  @end(task, :failed(Failure {
    routine: "routine{call.routine}",
    line: line_of(call.position),
    fault,
  }))
}

fn Model.abort(edit self, task: Size, depth: Size, reason: Reason) {
  calls = copy @tasks[task].calls
  for at in reverse depth..calls.size {
    add_on = calls[at].add_on else continue
    if at == depth and is_own_doing(reason) { @add_ons[add_on].is_disabled = true }
    @report(task, :aborted(Abort {
      add_on: @add_ons[add_on].name,
      routine: "routine{calls[at].routine}",
      line: line_of(calls[at].position),
      reason: if at == depth { reason } else { :caller_aborted },
    }))
  }

  @drop_calls(task, depth)
  input = calls[depth].input
  @tasks[task].calls.push(Call {
    routine: calls[depth].routine,
    add_on: none,
    input,
    variables: [input, 0, 0],
  })

  if not is_own_doing(reason) { return }
  for other in 0..@tasks.size {
    if @tasks[other].calls.find_where(call => call.add_on == calls[depth].add_on) is some(at) {
      @abort(other, at, :disabled_elsewhere)
    }
  }
}

fn is_own_doing(reason: Reason) -> Bool {
  reason is not (:fault(:out_of_memory)
    | :blocked_holder(_)
    | :disabled_elsewhere
    | :exhausted_by_callee
    | :overdue_task(_))
}

fn Model.drop_calls(edit self, task: Size, depth: Size) {
  for region in 0..regions {
    @queues[region].retain(waiter => waiter != task)
    if @queues[region].is_empty() { @waited[region].clear() }
  }

  for call in @tasks[task].calls.split_off(depth).reversed() {
    for draft in reverse call.drafts {
      if draft.cell is :home(block) and draft.value != -1 { @give_back(block) }
    }

    for region in call.locks { @hand_over(region) }
  }
}

fn Model.end(edit self, task: Size, take what: Outcome) {
  @turns.retain(each => each != task)
  @report(task, what)
}

fn Model.report(edit self, task: Size, take what: Outcome) {
  @events.push(Event { at: @now, task: TaskId(task + 1), what })
}
