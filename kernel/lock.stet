// A lock that keeps its waiters in the order in which they came. Tasks and add-ons are named by
// their places in the kernel's lists.

pub type Lock {
  pub readonly time_limit: Size,
  pub readonly holder: Size? = none,
  pub readonly waiters: Deque<Size> = Deque(),
  // The last tick in which a holder let go of it.
  released_at: Int = 0,
  // When this holder began to keep somebody waiting. It means nothing while there's no waiter.
  pub readonly contended_since: Int = 0,
  // The holder may call an add-on, or be blocked by it, many times, and all of that shares one time
  // limit. This is what was left of it when the add-on was last charged.
  unspent: Map<Size, Size> = Map(),
  // The time before this has been charged to add-ons, as far as it was theirs.
  pub readonly charged_until: Int = 0,
  // Whether its counts are standing still. Then charged_until is when they stopped.
  pub readonly is_paused: Bool = false,
  // For proofs, how long they stood still between contended_since and charged_until.
  pub readonly stood_still: ProofOnly<Int> = proof_only(0),
}
  // No add-on is charged for more than this holder has kept somebody waiting, less the pauses.
  claim 0 <= @stood_still <= @charged_until - @contended_since
  claim every _, left in @unspent {
    0 <= @time_limit - left <= @charged_until - @contended_since - @stood_still
  }

pub fn Lock.new(time_limit: Size) -> Lock { Lock { time_limit } }

// The waiters, with the one that has waited longest first.
pub spec fn Lock.queue(self) -> [Size] { @waiters.items() }

pub spec fn Lock.times_queued(self, task: Size) -> Int { @queue().count_of(task) }

pub fn Lock.has_waiter(self) -> Bool {
  claim result == (@queue().size > 0)

  not @waiters.is_empty()
}

pub fn Lock.has_waiter_besides(self, task: Size) -> Bool {
  claim result == any waiter in @queue() { waiter != task }

  @waiters.any(waiter => waiter != task)
}

// Whether the task that had the lock in this tick has kept it ever since.
pub fn Lock.is_kept_since(self, tick: Int) -> Bool { @released_at < tick }

// Takes the lock and returns true if it's free, and otherwise joins the queue.
pub fn Lock.acquire(edit self, task: Size, now: Int) -> Bool {
  require @holder != task
  claim result == (old @holder is none)
  claim @holder == if result { some(task) } else { old @holder }
  claim if result { @contended_since == old @contended_since }
  claim @queue() == if result { (old self).queue() } else { (old self).queue() + [task] }

  // A newcomer starts the time limit, and can't restart it.
  claim if not result {
    @contended_since == if (old self).has_waiter() { old @contended_since } else { now }
  }

  if @holder is none {
    @holder = task
    return true
  }

  if @waiters.is_empty() { @start_timer(now) }
  @waiters.push_back(task)
  false
}

// Hands the lock to the task at this place in its queue, if it has a waiter, and returns that task.
pub fn Lock.release(edit self, place: Size, now: Int) -> Size? {
  claim result == @holder and @holder == (old self).queue().get(place)
  claim if result is none {
    @queue().size == 0
  } else {
    @queue() == (old self).queue().without(place)
  }

  claim every task: Size {
    @times_queued(task) == (old self).times_queued(task) - Int(result == task)
  }

  // The new holder isn't charged for the last one's time.
  claim not @is_paused and @stood_still == 0
  claim @contended_since == now and every add_on: Size { @time_left(add_on) == @time_limit }

  @holder = if @has_waiter() { @waiters.remove(place) } else { none }
  @released_at = now
  @start_timer(now)
  @holder
}

pub fn Lock.stop_waiting(edit self, task: Size) {
  proved require @times_queued(task) <= 1
  claim @queue() == (old self).queue().filter(waiter => waiter != task)
  claim @holder == old @holder and @contended_since == old @contended_since

  // Disabling an add-on can take a whole queue away, usually from the front.
  if @waiters.first() == task {
    @waiters.pop_front()
  } else {
    @waiters.retain(waiter => waiter != task)
  }
}

// Returns when the time limit expires for an add-on that began at this time, or none if it isn't
// running down.
pub fn Lock.expiry(self, add_on: Size, began: Int) -> Int? {
  claim (result is not none) == (@queue().size > 0 and not @is_on_hold(add_on))
  claim if result is some(time) { time == max(@charged_until, began) + @time_left(add_on) }

  if not @has_waiter() or @is_on_hold(add_on) { return none }
  max(@charged_until, began) + @time_left(add_on)
}

// Whether an add-on has time left, and isn't using it up.
pub fn Lock.is_on_hold(self, add_on: Size) -> Bool { @is_paused and @time_left(add_on) > 0 }

pub fn Lock.time_left(self, add_on: Size) -> Size { @unspent.get(add_on) else @time_limit }

// Notes that an add-on has been in the way since it began, so that it only gets what's left later.
pub fn Lock.charge(edit self, add_on: Size, began: Int, now: Int) {
  proved require max(@charged_until, began) <= now
  claim @only_charged(old self)
  claim if @has_waiter() and not @is_paused {
    @charged_until == now
      and now + @time_left(add_on) == max(old @charged_until, began) + (old self).time_left(add_on)
  } else {
    identical(self, old self)
  }

  if @is_paused { return }
  expiry = @expiry(add_on, began) else return
  @unspent[add_on] = expiry - now
  @charged_until = now
}

// Stops its counts. An add-on that's running under the lock has to be charged first.
pub fn Lock.pause(edit self, now: Int) {
  proved require not @is_paused and @charged_until <= now
  claim @is_paused and every add_on: Size { @time_left(add_on) == (old self).time_left(add_on) }

  @is_paused = true
  @charged_until = now
}

pub fn Lock.resume(edit self, now: Int) {
  proved require @is_paused and 0 <= @contended_since and @charged_until <= now

  // The counts keep what they had, and the pause can't be charged later.
  claim every add_on: Size { @time_left(add_on) == (old self).time_left(add_on) }
  claim not @is_paused and @charged_until == now

  @is_paused = false
  @stood_still = proof_only(@stood_still + (now - @charged_until))
  @charged_until = now
}

pub spec fn Lock.only_charged(self, before: Lock) -> Bool {
  @time_limit == before.time_limit
    and @holder == before.holder
    and identical(@waiters, before.waiters)
    and @contended_since == before.contended_since
    and @is_paused == before.is_paused
    and @stood_still == before.stood_still
}

fn Lock.start_timer(edit self, now: Int) {
  @contended_since = now
  @charged_until = now
  @is_paused = false
  @stood_still = proof_only(0)
  @unspent.clear()
}
