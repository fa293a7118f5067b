# Reviews

## 2027-01-07, at 0c96aca
**No bug found.**

### What I tried
- A new model in Python, against the built library, for 3 million random steps in 1,200 rings. It compared every answer, count, deadline and move, and checked the bytes. The settings included no bytes, no slots, thresholds from 0 to past the capacity, 2^32 - 1 attempts and the longest timeouts and pauses. Times were tied, ran backwards and reached `distant_future()`. Reports came late and twice. The two always agreed.
- A million jobs that were delayed, delivered, extended, handed back and rejected, with start times that were rising, falling, equal, cycling or behind a few distant ones. Each run took under a second, and kept its order.
- Giving one ring another's handle, forging a handle or a delivery, and pushing a payload that's borrowed from the same ring. The first is ignored, and the others don't compile. README.md warns that rings in a generated test may draw the same bits, but I couldn't make that happen.
- Rings too large for memory, the demo, the benchmark, and README.md's example as a release of a new project. All did what README.md says.

### For the owner to decide
README.md or NOTES.md names each of these, and each could hurt a user. I saw them all. Unless a case says otherwise, the ring has 1,000 bytes, 100 jobs of up to 900 bytes, a timeout of 30 s and five attempts.

1. **Some programs that never hand a job back no longer build,** though the ticket says that they must. `while ring.deliver(now) is some(Delivery { job, attempt })` runs at 90e4b1c, and now fails with `fields-left` until `..` is added. This is the open question in NOTES.md.
2. **Delivering at `distant_future()` uses up every attempt.** It looks like the way to fetch all the delayed jobs, as at shutdown. Push A to start at 10 and B at 20, and call `deliver(MonotonicTime.distant_future())` until it gives none, meaning to acknowledge afterwards. It gives A five times and then B five times, and sets both aside. Only NOTES.md hints at this.
3. **A back-off does nothing for work that's slow to fail.** With pauses of 1 s and 5 m, and a service that takes 10 s to fail, the attempts come at 0, 10, 20, 30 and 40, with no gap. The job is set aside at 50.
4. **A nearly empty ring can refuse a job.** Push jobs of 1, 124 and 1 bytes, and acknowledge the second. The ring holds 2 bytes, but a job of 900 gets `:no_room`, and `relocate` moves nothing. If the small jobs are set aside or delayed, retrying won't help. A threshold of 0 cures that, but 100,000 pushes of 64 bytes to a full ring of 1 MiB then take 9 s, and not 14 ms.
5. **Jobs that are set aside can stop all new work.** Once 100 have used up their attempts, a push gets `:too_many_jobs`, just as it would from a ring that's only busy.
6. **A job can be handed back for ever.** A loop that delivered one job and handed it back, with no start time or with the present one, was still going after a million rounds. Nothing counts hand-backs, so a caller can't ask the ring which job is stuck.
7. **One push can copy nearly the whole ring.** Fill 256 MiB with jobs of 64 bytes, and acknowledge the eighth just before the newest. The next push moves 224 MiB, and takes 56 ms.

### What README.md calls proved
- "A worker that sleeps until `next_deadline()` misses nothing" said too much. Push A and B, and deliver A at 0. The next deadline is 30, though B is ready now. With jobs in line and none in progress or delayed, it's none. The claim is about a worker that `deliver` has just given nothing.
- It didn't say that the rules are only proved for calls that return. In a scratch copy, `stet prove` passed with a panic in `push` for jobs of 777 bytes, and with one in `deliver` after 77 attempts. A panic, an allocation and an endless loop in `hand_back` were each refused.
- "A slow job doesn't block the space behind it" left out the threshold (4, above).

## 2027-01-07, second review, at 42d6252
**No bug found.**

### What I tried
- Older callers, against the library as it was before each of the last two tickets (b9bd15b and 90e4b1c). On 2.1 million random steps each, the old and new versions gave the same answers. In two noisy runs, the benchmark's loads took from 9% less to 20% more time than at b9bd15b. Handles and deliveries still work as keys.
- Another 2.1 million steps, with delays and hand-backs, in native, development, JavaScript and Wasm builds. All four agreed. In a development build, a call takes about as long with a million slots as with ten.
- A released importer in which four threads share a ring under a lock, on the real clock, with a timeout of 200 µs and reports that were lost or repeated. All 400,000 jobs kept their bytes, and each was acknowledged once. `stet prove deps` passes there.
- An importer's tests that give one ring another's handle, in plain, generated and simulated runs, and after simulated crashes. It was always ignored.
- Copying a ring by `copy`, `Frozen` or `List.filled`, editing its settings, and reading a payload after acknowledging it. None of them compiles.
- Making pushes copy as much as I could, behind up to 3.7 million stragglers, with the default threshold. The worst was 6.9 bytes moved for each one pushed. Peak memory was within 1% of README.md's formula.

### For the owner to decide
These are besides the seven above, and use the same ring. None breaks a rule in SPEC.md, README.md or NOTES.md, but I saw each, and each could hurt a user.

8. **Jobs that are handed back can starve behind new ones.** Run the ticket's case 6, but from second 1, push ten more jobs just before each second's deliveries. After an hour, 36,000 jobs are done, and 90 of the first 100 are still waiting, with none set aside to show it. A delayed job joins the line only when the ring is told the time, so each second's new jobs get ahead of it. If the caller calls `expire(now)` before it pushes, all 100 are done. README.md recommends `hand_back_until` for a busy service, and doesn't warn of this.
9. **The plain loop over jobs that are set aside stops after one, with no sign.** Set ten aside. Start at `first_set_aside()`, revive or acknowledge each job, and then ask for `next_set_aside(job)`. That gives none, as it does at the end of the list, and nine stay set aside. The function's comment says to ask for the next one first, but README.md doesn't.
10. **`relocate`, or an acknowledgment, can make a push fail that would have worked.** Push jobs of 1, 100, 1, 100 and 1 bytes, and acknowledge the two of 100. A job of 900 is now accepted. But call `relocate()` first, or acknowledge the oldest job, and it gets `:no_room`, since the pinned bytes have dropped from 200 to 100, which is under the threshold. This is another side of 4. README.md's table says only that `relocate` leaves a later `push` less to do.
11. **A pattern that lists all the fields of `Settings` no longer builds,** though the ticket for start times also said "build unchanged". `Settings { capacity, max_jobs, max_job_size, timeout, max_attempts, relocation_threshold, ring_id } = ring.settings` runs at b9bd15b, and now fails with `fields-left`, because of `back_off`. It's like 1, but NOTES.md asks only about `Delivery`.
