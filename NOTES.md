# Notes

## Open questions about the spec
- **What comes after a revived job that has been set aside again?** It's the latest job to leave the list, but it's also back in the list, at the end. As built, `next_set_aside` goes by its new place, as it always has. So if a loop revives a job, and that fails again before the loop asks for the next, the loop ends early, against rule 13. Going by the old place would be worse: with B and then A in the list, A would lead back to B, and a loop that only reads would never end. The handle is the same in both loops, so the ring can't tell them apart. To serve both, it would need a new call that takes a cursor, or to put the job back in its old place, which changes the list's order.

## Rules that must always hold
These hold for delayed jobs too.

1. Every job that was accepted is waiting, in progress, acknowledged or set aside, and only ever one of these. None is lost.
2. A job's bytes are the ones that I pushed, however often it or any other job has been moved.
3. Moving a job doesn't change its turn, or its start time.
4. A late or repeated acknowledgment never removes a different job. That includes a job in another ring, even one that was made from the same settings.
5. A job that isn't acknowledged in time is offered again, and never before its deadline, until it has used up its attempts. Then it's set aside. A deadline at the latest possible time never comes.
6. A slow job doesn't keep me from using the finished space behind it, once there's enough of that.
7. No memory is allocated after startup.
8. A delayed job is never handed out before the ring is told its start time. Until then it holds up no other job, and from then on it's in line.
9. Asking for more time never shortens a deadline, and never affects another delivery.
10. Handing a job back never sets it aside, and leaves it exactly the attempts that it had before that delivery.
11. Once the ring is told a handed-back job's start time, no job pushed since that hand-back goes before it, except one that timed out.
12. Acknowledging or moving a job never makes the ring refuse a push that it would have accepted.
13. A loop over the jobs that are set aside misses none, whether it revives, acknowledges or keeps each one. The open question has the one exception.

## Other rules
- A job may be empty. It takes a slot and no bytes.
- If a job meets more than one limit, its refusal is the first of `:too_large`, `:too_many_jobs` and `:no_room`.
- Acknowledging a job that was never delivered cancels it, and it counts as acknowledged.
- A late acknowledgment counts for its own job, even if that has since been offered to another worker, delayed or set aside. It does nothing once the job is gone.
- A pattern on a `Delivery` or on `Settings` has to allow for more fields, by ending in `..`.
- Each ring draws 128 random bits, even if it's given a `ring_id`. So a program has to grant the package `may use Random`, and a handle takes 40 bytes.
- A job that's set aside keeps its bytes and its handle, and counts against the ring's limits, until it's acknowledged or revived. A ring that's full of such jobs refuses new ones, and drops none.

### Deadlines
- Each delivery gets its exact deadline, even if `deliver` is told an earlier time than it was before.
- A job times out at its deadline exactly, but only once `deliver` or `expire` is told that time. Until then it's in progress, and its worker may still reject it, hand it back or ask for more time.
- A job that timed out goes ahead of all other waiting jobs. Those that time out together are offered again in the order of their deadlines, and those with the same deadline in the order they were delivered, even if one was given more time.

### Start times
- A job that's given a start time is delayed until `deliver` or `expire` is next told that time or a later one. That's so even if the ring was told a later time before.
- A delayed job takes its space, and can be moved or acknowledged. It can't be revived, since it isn't set aside.
- When its time comes it joins the line, and stays there even if a later call gives an earlier time. Unless it was handed back, it joins at the back. Jobs that join there together go in order of their start times, and equal ones in the order that they were delayed.
- A rejected job that isn't delayed or set aside goes to the back of the line.
- Asking for more time doesn't change when a pause is counted from.

### Handing back
- A job that's handed back loses the place at the front that an earlier timeout gave it.
- A delivery that was handed back isn't equal to the next one, though they have the same job and attempt number. Acknowledging its job still counts, as any late acknowledgment does.

### Cost
- A call may take logarithmic time for each job that it acts on, but never a step for each job that's delayed or in progress, whatever order the times come in.
