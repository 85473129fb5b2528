// The lemma that helps a change to the kernel prove is_sound again. No rule depends on it.
//
// A program that imports this package proves its claims again when it's released, without
// proofs/found/, and its search can go differently. So a proof that only just passes here can fail
// there. The steps that are marked "For importers" guard against that: `stet prove --thorough`
// passes without them, so run slow/release.sh before you remove one.
part of evict

// This is is_sound, taken apart. The prover's search has a limit for each goal, and is_sound is
// often too large a goal for a function that itself edits tasks, locks or words. Citing this makes
// each line a goal of its own, which can use those above it. A new part of is_sound needs a line
// here.
proof fn Core.is_sound_by_parts(self) {
  require locks_are_right(@tasks, @memory.areas)
  require calls_are_right(@tasks, @add_ons)
  require only_enabled_are_running(@tasks, @add_ons)
  require logs_are_right(@tasks, @memory)
  require no_block_is_lost(@tasks, @memory)
  require every task in @tasks { task.misses_no_allocation(@memory) }
  require every task in @tasks { task.allocated_is_right(@memory.heap) }
  require every task in @tasks { task.freed_is_right(@memory) }
  require charges_are_right(@add_ons, @charged_to, @memory.heap)
  require leaves_the_reserve(@charged_to, @settings, @memory.heap)
  require logs_lead_to(@committed, @tasks, @memory)
  require every task in @tasks { task.keeps_callers_work(@memory.words) }
  require @timers_are_right()
  require chains_are_watched(@tasks, @memory.areas, @chained)
  require turns_are_right(@tasks, @rounds, @top, @spare_tasks)
  require deadlines_are_right(@tasks, @spare_tasks, @deadlines, @now)
  require overdue_are_noted(@tasks, @overdue_waiters)
  require @has_urgency_changed or still_holds(@last_look, @tasks, @memory.areas, @top)
  claim @is_sound()
}
