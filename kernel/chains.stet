// Passes a lock's time limit along a chain of waits.
//
// If a built-in script holds a lock and waits for another, the add-on at the end of that chain is
// in the way of both. A chain only changes between slices, so the kernel looks at them after each,
// and charges a whole slice at a time. While there's no chain, that costs next to nothing.
part of evict

// A task's add-on, at this level of nesting, is using up a region's time limit by blocking its
// holder. For proofs, this has the last lock in the chain.
data Stall { region: u32, last: ProofOnly<u32>, task: Size, level: Size, add_on: Size }

// Returns the lock that this one's holder is waiting for, if it's outside any add-on.
fn Core.next_lock(self, region: u32) -> u32? {
  claim every next: u32 {
    (result == next) == links(@tasks, @memory.areas, region, next)
  }

  holder = @tasks[try @memory.areas[region].lock.holder]
  :waiting(wanted) = holder.state else return none
  if holder.transactions.is_empty() { wanted } else { none }
}

fn Core.is_chained(self, region: u32) -> Bool {
  @memory.areas[region].lock.has_waiter() and @next_lock(region) is not none
}

// Notes the chains that a task makes by beginning to wait for a lock.
fn Core.watch_chains(edit self, index: Size, wanted: u32) {
  claim identical(self, Core { ..old self, chained: @chained })
  claim every region: u32 {
    is_new =
      region == wanted or (@tasks[index].transactions.is_empty() and @tasks[index].held.has(region))
    if (old @chained).has(region) or (is_new and (old self).is_chained(region)) {
      @chained.has(region)
    }
  }

  if @is_chained(wanted) { @chained.add(wanted) }
  if not @tasks[index].transactions.is_empty() { return }
  for region in @tasks[index].held {
    if @is_chained(region) { @chained.add(region) }
  }
}

// Returns how many of these ticks can pass before a stall reaches its time limit.
fn Core.within_stall_limits(self, ticks: Size) -> Size {
  claim result <= ticks and every stall in @stalls {
    @memory.areas[stall.region].lock.is_paused or result <= @time_left_for(stall)
  }

  var allowed = ticks
  for stall in @stalls {
    if not @memory.areas[stall.region].lock.is_paused {
      allowed = min(allowed, @time_left_for(stall))
    }
  }

  allowed
}

fn Core.time_left_for(self, stall: Stall) -> Size {
  @memory.areas[stall.region].lock.time_left(stall.add_on)
}

// Charges a slice to the add-ons that were stalling others when it began.
fn Core.charge_stalls(edit self, began: Int) {
  proved require @is_sound() and began <= @now
  claim @is_sound() and @only_charged(old self)

  for stall in @stalls {
    invariant @only_charged(old self) and @timers_are_right()

    if @memory.areas[stall.region].lock.holder is some(holder)
        and not @tasks[holder].transactions.is_empty() {
      panic("a holder that was waiting when the slice began hasn't run since")
    }

    @memory.areas[stall.region].lock.charge(stall.add_on, began, @now)
  }
}

// An abort can hand its lock to another call that has no time left, so each is followed by a new
// look.
fn Core.abort_expired_stalls(edit self) {
  // Each add-on's own locks have been dealt with.
  proved require @is_sound() and @is_up_to_date()
  claim @is_sound() and none_outstays(@tasks, @memory.areas)

  loop {
    invariant @is_sound()

    @stalls = @find_stalls()
    expired = @stalls.filter(each => @time_left_for(each) == 0)
    stall = expired.min_by(each => each.region) else return @forget_old_chains()
    @abort(stall.task, stall.level, :blocked_holder(@memory.areas[stall.region].name))
  }
}

// Drops the regions whose chains have gone.
fn Core.forget_old_chains(edit self) {
  proved require @is_sound()
  claim @is_sound() and identical(self, Core { ..old self, chained: @chained })

  var chained = replace(edit @chained, Set())
  chained.retain(region => @is_chained(region))
  @chained = chained
}

fn Core.find_stalls(self) -> List<Stall> {
  proved require @is_sound()
  claim every stall in result { @is_real(stall) }
  claim every region: u32 { @lists(result, region) }

  var stalls = List<Stall>(), ends = Map<u32, u32>()
  for region in @chained {
    invariant @are_ends(ends) and every stall in stalls { @is_real(stall) }
    invariant every done: u32 { _rest.has(done) or @lists(stalls, done) }

    next = @next_lock(region) else continue
    proof ends_with_next(@tasks, @memory.areas, region, next)
    if @stall_at(region, @last_lock(next, edit ends)) is some(stall) { stalls.push(stall) }
  }

  stalls
}

// Follows a chain to its end, and notes that for each lock on the way, so that none is passed
// twice. A chain has no cycle, since the built-in script that would complete one fails instead.
fn Core.last_lock(self, region: u32, edit ends: Map<u32, u32>) -> u32 {
  proved require @are_ends(ends)
  claim @are_ends(ends) and ends_at(@tasks, @memory.areas, region, result)

  var at = region, passed = List<u32>()
  while not ends.has(at) and @next_lock(at) is some(next) {
    invariant every last: u32 {
      if ends_at(@tasks, @memory.areas, at, last) {
        ends_at(@tasks, @memory.areas, region, last)
          and every each in passed { ends_at(@tasks, @memory.areas, each, last) }
      }
    }

    proof ends_with_next(@tasks, @memory.areas, at, next)
    passed.push(at)
    at = next
  }

  last = ends.get(at) else at
  for each in passed { ends[each] = last }
  last
}

// Returns the stall at a region whose chain ends at this lock, if an add-on answers for that, and a
// task other than the add-on's is waiting for the region.
fn Core.stall_at(self, region: u32, last: u32) -> Stall? {
  proved require @is_sound() and any next: u32 { links(@tasks, @memory.areas, region, next) }
  proved require ends_at(@tasks, @memory.areas, region, last)
  claim if result is some(stall) { stall.region == region and @is_real(stall) }
  claim every index: Size {
    every level: Size {
      if is_in_the_way(@tasks, @memory.areas, region, last, index, level) {
        result is some(stall) and stall.task == index and stall.level == level
      }
    }
  }

  task = try @memory.areas[last].lock.holder
  level = try @answerable(task, last)
  if not @memory.areas[region].lock.has_waiter_besides(task) { return none }
  Stall {
    region,
    last: proof_only(last),
    task,
    level,
    add_on: @tasks[task].transactions[level].add_on,
  }
}
