// A lock that's handed to its waiters in the order in which they came. Tasks are named by their
// places in the kernel's list.

pub type Lock {
  pub readonly time_limit: Size,
  pub readonly holder: Size? = none,
  waiters: Deque<Size> = Deque(),
  // When this holder began to keep somebody waiting. It means nothing while there's no waiter.
  pub readonly contended_since: Int = 0,
}

pub fn Lock.new(time_limit: Size) -> Lock { Lock { time_limit } }

// The waiters, with the one that has waited longest first.
pub spec fn Lock.queue(self) -> [Size] { @waiters.items() }

pub spec fn Lock.times_queued(self, task: Size) -> Int { @queue().count_of(task) }

pub fn Lock.has_waiter(self) -> Bool {
  claim result == (@queue().size > 0)

  not @waiters.is_empty()
}

// Takes the lock and returns true if it's free, and otherwise joins the queue.
pub fn Lock.acquire(edit self, task: Size, now: Int) -> Bool {
  require @holder != task
  claim result == (old @holder is none)
  claim @holder == if result { some(task) } else { old @holder }
  claim if result { @contended_since == old @contended_since }
  claim @queue() == if result { (old self).queue() } else { (old self).queue() + [task] }

  // A newcomer starts the time limit, and can't restart it.
  claim if not result {
    @contended_since == if (old self).has_waiter() { old @contended_since } else { now }
  }

  if @holder is none {
    @holder = task
    return true
  }

  if @waiters.is_empty() { @contended_since = now }
  @waiters.push_back(task)
  false
}

// Hands the lock to the task that has waited longest, if there is one, and returns that task.
pub fn Lock.release(edit self, now: Int) -> Size? {
  claim result == @holder and @holder == (old self).queue().first()
  claim (old self).queue() == if result is some(next) { [next] + @queue() } else { @queue() }

  // The new holder isn't charged for the last one's time.
  claim @contended_since == now

  @holder = @waiters.pop_front()
  @contended_since = now
  @holder
}

pub fn Lock.stop_waiting(edit self, task: Size) {
  claim @queue() == (old self).queue().filter(waiter => waiter != task)
  claim @holder == old @holder and @contended_since == old @contended_since

  @waiters.retain(waiter => waiter != task)
}

// Returns the time by which an add-on that began at this time has to be out of the way.
pub fn Lock.deadline(self, began: Int) -> Int? {
  claim (result is not none) == (@queue().size > 0)
  claim if result is some(time) { time == max(@contended_since, began) + @time_limit }

  if @has_waiter() { max(@contended_since, began) + @time_limit } else { none }
}
