# Notes

## Rules that must always hold
1. Every job that was accepted is waiting, in progress, acknowledged or set aside, and only ever one of these. None is lost.
2. A job's bytes are the ones that were pushed, however often it or any other job has been moved. Nor does moving a job change its turn or its start time.
3. A late or repeated acknowledgment never removes a different job. That includes a job in another ring, even one that was made from the same settings.
4. A job that isn't acknowledged in time is offered again, and never before its deadline, until it has used up its attempts. Then it's set aside. A deadline at the latest possible time never comes.
5. Asking for more time never shortens a deadline, and never affects another delivery.
6. A delayed job is never handed out before the ring is told its start time. Until then it holds up no other job, and from then on it's in line.
7. Handing a job back never sets it aside, and leaves it exactly the attempts that it had before that delivery. Once the ring is told its start time, no job pushed since that hand-back goes before it, except one that timed out.
8. A slow job doesn't keep a push from using the finished space behind it, once there's enough of that. Acknowledging or moving a job never makes the ring refuse a push that it would have accepted.
9. A loop over the jobs that are set aside misses none, whether it revives, acknowledges or keeps each one, with one exception. If a job that it revived is set aside again before it asks for the next, that job answers from its new place in the list, and the loop skips the jobs in between.
10. No memory is allocated after startup.

## Other rules
- A job may be empty. It counts towards `max_jobs`, and takes no bytes.
- If a job meets more than one limit, its refusal is the first of `:too_large`, `:too_many_jobs` and `:no_room`.
- A job that's acknowledged without ever being delivered still counts as acknowledged.
- A pattern on a `Delivery` or on `Settings` has to allow for more fields, by ending in `..`.
- Of the jobs that time out with the same deadline, the one that was delivered first goes first, even if one of them was given more time.
- A job that has joined the line stays there, even if a later call gives a time before its start time.
- A job that's handed back loses the place at the front that an earlier timeout gave it.
- A delivery that was handed back isn't equal to the next one, though they have the same job and attempt number.
