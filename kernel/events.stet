// What the kernel tells its caller.
part of evict

// Something that happened to a task, when the kernel's clock read at.
pub data Event { at: Int, task: TaskId, what: Outcome }

pub type Outcome = finished(Int) | aborted(Abort) | failed(Failure)

// An add-on's changes were undone. Its task carries on with a built-in script.
pub data Abort {
  add_on: Text,
  routine: Text,
  // The line of the add-on's script that it had reached.
  line: Size,
  reason: Reason,
}

pub type Reason =
  | fault(Fault)
  | out_of_ticks
  | undo_log_full
  | too_many_blocks
  | hogged_lock(Text)
  | blocked_holder(Text)
  | caller_aborted
  | disabled_elsewhere
  | exhausted_caller(Resource)
  | exhausted_by_callee
  | overdue_task(TaskId)

// What an add-on's callees share with it.
pub type Resource = ticks | changes

// Whether an abort for this reason is the add-on's own doing, and so disables it.
pub fn Reason.disables(self) -> Bool {
  match self {
    :fault(fault) => fault is not :out_of_memory
    :out_of_ticks | :undo_log_full | :too_many_blocks | :hogged_lock(_) | :exhausted_caller(_) =>
      true
    :blocked_holder(_) | :caller_aborted | :disabled_elsewhere | :exhausted_by_callee => false
    :overdue_task(_) => false
  }
}

Reason is Shown {
  fn text(self) -> Text {
    match self {
      :fault(fault) => "{fault}"
      :out_of_ticks => "it ran out of ticks"
      :undo_log_full => "its undo log was full"
      :too_many_blocks => "it already had all the blocks that it's allowed"
      :hogged_lock(region) => "it kept a task waiting too long for {region}"
      :blocked_holder(region) => "it blocked the holder of {region} for too long"
      :caller_aborted => "the add-on that called it was aborted"
      :disabled_elsewhere => "it was disabled in another task"
      :exhausted_caller(resource) => "it used up its caller's {resource.name}"
      :exhausted_by_callee => "an add-on that it called left it no ticks"
      :overdue_task(task) => "task {Int(task)} was overdue"
    }
  }
}

// A built-in script faulted outside any add-on, so its task has ended.
pub data Failure { routine: Text, line: Size, fault: Fault }

Event is Shown {
  fn text(self) -> Text {
    what = match @what {
      :finished(result) => "finished with {result}"
      :aborted(abort) => {
        verb = if abort.reason.disables() { "aborted and disabled" } else { "aborted" }
        "{verb} {abort.add_on} in {abort.routine}, line {abort.line}: {abort.reason}"
      }
      :failed(failure) => "failed in {failure.routine}, line {failure.line}: {failure.fault}"
    }

    "tick {@at}: task {Int(@task)} {what}"
  }
}

fn Core.report(edit self, task: Size, take what: Outcome) {
  @events.push(Event { at: @now, task: @tasks[task].id, what })
}

fn Core.report_abort(edit self, index: Size, level: Size, take reason: Reason) {
  transaction = @tasks[index].transactions[level]
  frame = @tasks[index].frames[transaction.depth]
  abort = Abort {
    add_on: @add_ons[transaction.add_on].name,
    routine: @routines[frame.routine].name,
    line: @line_of(frame),
    reason,
  }

  @report(index, :aborted(abort))
}
