# Notes

## Open questions about the spec
- **Does a late acknowledgment count for its own job?** Here it does, even if the job has since been offered to another worker or set aside, because the work is done. It does nothing once the job is gone.
- **Does "a different job" include one in another ring?** Here it does, so each ring draws 128 random bits, even if it's given a `ring_id`. The price is that a program has to grant the package `may use Random`, and that a handle takes 40 bytes, where 16 would do within one ring.
- **When is a straggler moved, and how much finished space is "enough"?** It's moved when a new job needs the space, or when the caller asks, since until then it may finish by itself. "Enough" is a setting, which is an eighth of the ring by default and counts all the finished space that lies between unfinished jobs. Less than that stays out of reach, even for `relocate`: a ring of 1,000 bytes refuses a job of 900 while two jobs of 1 byte lie 124 apart. The alternative is to move jobs whenever that's cheap, however little they pin.
- **What if `deliver` is told an earlier time than it was before?** Here each job gets its exact deadline, which costs a step for each job in progress that has a later one, so batches with stale times take quadratic time. The alternative is to round such a deadline up to the latest one. That takes constant time, but one time that's far in the future would then put off every later redelivery.
- **Where does a job that timed out stand in line?** Ahead of all other waiting jobs, so that a backlog doesn't put off its redelivery. A job that its worker rejects goes to the back.
- **What becomes of a job that's set aside?** It keeps its bytes and its handle, and counts against the ring's limits, until it's acknowledged or revived. A ring that's full of such jobs refuses new ones, and drops none.

## Rules that must always hold
1. Every job that was accepted is waiting, in progress, acknowledged or set aside, and only ever one of these. None is lost.
2. A job's bytes are the ones that I pushed, however often it or any other job has been moved.
3. Moving a job doesn't change its turn.
4. A late or repeated acknowledgment never removes a different job. That includes a job in another ring, even one that was made from the same settings.
5. A job that isn't acknowledged in time is offered again, and never before its deadline, until it has used up its attempts. Then it's set aside.
6. A slow job doesn't keep me from using the finished space behind it, once there's enough of that.
7. No memory is allocated after startup.

## Other rules
- A job may be empty. It takes a slot and no bytes.
- Acknowledging a job that was never delivered cancels it, and it counts as acknowledged.
- A job times out at its deadline exactly, but only once `deliver` or `expire` is told that time. Until then it's in progress.
- A job that's delivered at `MonotonicTime.distant_future()` is due at once, since no deadline is later than that.
- Jobs that timed out are offered again in the order of their deadlines, and those with the same deadline in the order they were delivered.
- If a job meets more than one limit, its refusal is the first of `:too_large`, `:too_many_jobs` and `:no_room`.
