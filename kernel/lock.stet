// A lock that's handed to its waiters in the order in which they came. Tasks are named by their
// places in the kernel's list.

pub type Lock { pub readonly holder: Size? = none, waiters: Deque<Size> = Deque() }

pub fn Lock.new() -> Lock { Lock {} }

// Takes the lock and returns true if it's free, and otherwise joins the queue.
pub fn Lock.acquire(edit self, task: Size) -> Bool {
  require @holder != task
  claim result == (old @holder is none)
  claim @holder == if result { some(task) } else { old @holder }

  if @holder is none {
    @holder = task
    return true
  }

  @waiters.push_back(task)
  false
}

// Hands the lock to the task that has waited longest, if there is one, and returns that task.
pub fn Lock.release(edit self) -> Size? {
  @holder = @waiters.pop_front()
  @holder
}

pub fn Lock.stop_waiting(edit self, task: Size) { @waiters.retain(waiter => waiter != task) }
