# Notes

## Open questions
- **How briefly may the slots be short of jobs?** A shell loop is away for a few milliseconds
  between two chunks. So a period has "too few jobs" if that was so for over 1% of its time.
- **Should a limit above the number of jobs come down by itself?** No period is evidence then, so
  it stays, even if those jobs crowd the disk. A gate starts low, and only tries one more slot while
  jobs are queueing, so this takes a crowd that shrinks.
- **What becomes of an experiment whose period has too few jobs?** It's called off, and the limit
  goes back to where it was. That counts neither for the experiment nor against it.

## Rules that must always hold
1. Each measuring period produces exactly one decision, whoever is killed, and whenever.
2. A period with too few jobs to fill the slots is never evidence about the limit.
3. Lowering the limit interrupts no chunk.
4. Nobody is admitted until there's room under the limit, and nobody jumps the queue.
5. A job that dies doesn't keep its slot.
6. The limit moves one slot at a time, within its bounds, and an experiment that made the disk
   clearly slower is never kept.
7. A copy is whole, or its destination is untouched.
