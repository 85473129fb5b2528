// What the kernel tells its caller.
part of evict

// Something that happened to a task, when the kernel's clock read at.
pub data Event { at: Int, task: TaskId, what: Outcome }

pub type Outcome = finished(Int) | failed(Failure)

// A built-in script faulted, so its task has ended.
pub data Failure { routine: Text, line: Size, fault: Fault }

Event is Shown {
  fn text(self) -> Text {
    what = match @what {
      :finished(result) => "finished with {result}"
      :failed(failure) => "failed in {failure.routine}, line {failure.line}: {failure.fault}"
    }

    "tick {@at}: task {Int(@task)} {what}"
  }
}

fn Kernel.report(edit self, task: Size, take what: Outcome) {
  @events.push(Event { at: @now, task: @tasks[task].id, what })
}
