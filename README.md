# evict
A kernel that runs scripted add-ons inside tasks, and evicts one that faults, exceeds its allowance
or hogs a lock. SPEC.md describes it, and NOTES.md has its rules.
