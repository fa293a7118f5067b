# jobring
A queue of variable-length jobs in a fixed ring of bytes. Workers acknowledge jobs in any order, and a job that isn't acknowledged in time is offered again. One that keeps failing is set aside. A job can wait for a start time, and one that's rejected can wait for a pause that doubles. A worker that can't start a job can hand it back without using an attempt. When a slow job pins the finished space behind it, it's copied to the head of the ring, and keeps its handle, its bytes and its turn.

Add the package with `stet add PATH/TO/jobring local/jobring`, and write `may use Random` below its entry in package.stet, so that each ring can draw an id. Then:

```stet
import local/jobring { BackOff, Ring, Settings }

fn main() {
  var ring = Ring.new(Settings {
    capacity: 1 << 20,
    max_jobs: 10_000,
    max_job_size: 4096,
    timeout: 30s,
    max_attempts: 5,
    back_off: BackOff { first_pause: 1s, longest_pause: 5m },  // This is optional.
  })

  _ = ring.push("resize photo 17")  // This fails if the ring is full.

  while ring.deliver(Clock.monotonic()) is some(delivery) {
    payload = ring.payload(delivery.job) else panic("it was just delivered")
    Console.print("attempt {delivery.attempt}: {payload.utf8_lossy()}")
    _ = ring.acknowledge(delivery.job)  // Or ring.reject(delivery), if the work failed.
  }
}
```

The ring reads no clock and takes no lock. demo/main.stet shows several workers sharing one: `stet build demo/main.stet -o tmp/demo && tmp/demo`.

## Calls
| Call | What it does |
|-|-|
| `push(payload)` | Stores a job and returns its handle, or fails with `:too_large`, `:too_many_jobs` or `:no_room`. |
| `push_at(payload, start)` | The same, but the job is delayed until `deliver` or `expire` is next told `start` or a later time. It then joins the back of the line. |
| `deliver(now)` | Hands out the next job. Those that timed out go first, and the rest in order. |
| `payload(job)` | Borrows a job's bytes, in one piece. |
| `acknowledge(job)` | Removes a job in any state, even after its deadline. Returns false if it's already gone. |
| `reject(delivery)` | Counts a failed attempt, and sends the job to the back, or delays it if the ring has a `back_off`. Returns false if that delivery is over. |
| `reject_until(delivery, start)` | The same, but the job is delayed until `start`, in any ring. |
| `hand_back(delivery)` | Sends the job to the back, with no pause, and uses no attempt. Returns false if that delivery is over. |
| `hand_back_until(delivery, start)` | The same, but the job is delayed until `start`. It takes its place at the back right away, and is passed over until then. |
| `extend(delivery, deadline)` | Makes a delivery's deadline the later of its own and this one, and uses no attempt. Returns false if that delivery is over. |
| `expire(now)` | Takes back the jobs that timed out, and lets in those whose start times have come, as `deliver` does. |
| `next_deadline()` | The earliest of all deadlines and start times. It ignores jobs that are already in line, and deadlines that never come. Once `deliver` gives none, a worker can sleep until then, or until a job is pushed, rejected, handed back or revived. |
| `first_set_aside()`, `next_set_aside(job)` | List the jobs that used up `max_attempts`. They keep their space until you acknowledge or revive them. |
| `revive(job)` | Sends a job that was set aside to the back, with `max_attempts` more attempts. |
| `relocate()` | Moves one old job now, if the pinned bytes reach `relocation_threshold`, so that a later `push` has less to do. |
| `state(job)`, `count(state)` | A job is `:waiting`, `:in_progress`, `:acknowledged` or `:set_aside`. A delayed job is `:waiting`. |
| `start_time(job)`, `delayed_count()` | A job's start time, which is none unless it's delayed, and how many jobs are. |
| `used_bytes()`, `pinned_bytes()`, `relocated_bytes()` | Say how the space is used, and how much has been copied. |

With a `back_off`, a rejected job starts again at the time of that delivery plus a pause. That's `first_pause` for its first attempt, doubled for each further one, up to `longest_pause`. Attempts that timed out count towards the doubling, but a timeout brings no pause. Nor does `revive`, which starts the doubling again. Work that takes longer than its pause to fail has already used it up, so call `reject_until` if you want to wait from the time of the failure. Rejecting a job's last attempt sets it aside at once.

Hand a job back when it's not the job's fault that you can't start it. Its next delivery shows the same attempt number and gets a whole timeout, and the one that you handed back adds nothing to the doubling. There's no limit on how often, so a loop that delivers and calls `hand_back` never runs out of jobs. To wait for a busy service, call `hand_back_until` with a later time. Once the ring is told that time, the job goes ahead of just those that took their places after it was handed back, so new jobs can't starve it. A job that's delayed by a push or a rejection only takes its place when its time comes.

A deadline at `MonotonicTime.distant_future()` never comes, whether the delivery got it from its time, the timeout or `extend`. The job stays in progress until it's acknowledged, rejected or handed back. A start time there does come. So to fetch each waiting job once, as at shutdown, deliver at that time until there's none. Any job in progress that has an earlier deadline times out then.

A loop from `first_set_aside()` may revive, acknowledge or keep each job, and then ask for `next_set_aside(job)`. The latest job to leave the list answers as if it still had its place there. Any other job that isn't set aside leads to the first that is, and another ring's handle leads to none. So a loop may see a job twice in two cases:
- The loop's job has left the list, and another leaves before the loop asks for the next. It then starts again from the first, and sees the ones that it kept.
- A job that it revived is set aside again, at the end of the list.

Ask for the next job before a worker can fail the one that you revived, as by holding your lock for both calls. Once that job is set aside again, the next is the one after its new place, and the loop would skip those in between.

A job may be delivered more than once, so its work should be safe to repeat. A handle belongs to the ring that made it, and every other ring ignores it, since each draws 128 random bits to tell itself apart. That needs a `Random` that doesn't repeat itself, and the one in a test with generated inputs does. So if such a test has several rings, say `with Random = FakeRandom.new()`, or give each ring a different `ring_id`.

## Space and time
A ring takes `capacity + max_job_size + 152 * max_jobs` bytes, all at startup.

Once at least `relocation_threshold` bytes are unused, pinned or not, a push can use them all. If it needs pinned ones, it moves jobs, oldest first and no more than it takes. With fewer unused, it moves nothing, and can use all but the pinned ones. The threshold is an eighth of the capacity unless you set it, so by default there's room for any job that leaves the ring at most 7/8 full. A threshold of 0 lets you use every byte, but a ring that's kept full may then copy most of its contents for each push.

Times may come in any order. Apart from copying bytes, a call takes constant time for each job that it acts on while times come in order, or nearly so, and logarithmic time when they don't. For jobs that are handed back, the start times have to be exactly in order. One `push` may move every job that the ring holds, and one `deliver` or `expire` acts on every job that's due. A million jobs with shuffled start times are pushed and delivered in about 2 s, or 3 s if they were handed back with those times. Two batches of 80,000 deliveries, with the earlier time second, take under 40 ms (test/any_order.stet).

A program's first release repeats some of the package's proofs. For the example above, with an empty cache, it takes about 30 s on four cores.

These are the times to push, deliver and acknowledge a job on one core, with acknowledgments in random order (`stet build bench/main.stet -o tmp/bench && tmp/bench`):

| Load | A job | Bytes moved for each one pushed |
|-|-:|-:|
| Jobs of about 64 bytes, 64 in progress | 70 ns | 0 |
| The same, with 1,000 that never finish | 75 ns | 0.06 |
| A ring of 1 MiB that's kept full | 280 ns | 3.2 |
| A ring of 64 MiB that's kept full | 750 ns | 2.6 |
| Jobs of about 64 KiB | 9 µs | 0 |

## What's proved, and what's tested
These are proved for any settings and any order of calls, as long as the call doesn't panic. The last rule says which calls can.
- **No job is lost.** Each job that was accepted is in one state, and `count` gives the number in each. Only `acknowledge` removes a job, and that job never comes back.
- **A loop over the jobs that are set aside misses none,** whether it revives, acknowledges or keeps each one, if the ring gets no other calls in the meantime. Taking a job out of the list doesn't change which comes after it.
- **A job's bytes are the ones that were pushed,** until it's acknowledged.
- **Moving a job keeps its turn,** and its state, attempts, deadline and start time.
- **A call leaves other jobs as they were,** except that `deliver` and `expire` act on those that are due. A refused push changes nothing, and nor does a call that returns false.
- **An acknowledgment removes its own job or none.** A late one never removes a newer job. Nor does it touch another ring, as long as the two drew different random bits or were each given a different `ring_id`. Each ring makes its own draw of 128 bits, whatever its settings.
- **A job times out at its deadline, and never before.** The deadline is `timeout` after the `now` that it was delivered at, unless it's given more time. Once `deliver` or `expire` is told that time, the job waits again, or is set aside if that was its last attempt. But a deadline at the latest possible time never comes, so no job is taken back at the time that it was delivered. A job starts with `max_attempts` attempts, and `revive` gives it that many again.
- **More time never shortens a deadline.** `extend` makes the deadline the later of the two, and changes nothing else about the job.
- **Handing a job back never sets it aside, and leaves it exactly the attempts that it had before that delivery.** The job takes its place at the back of the line right then, and keeps it while it's delayed until any start time that was named. From that time on, only jobs that timed out or took their places earlier go before it.
- **A delivery can be rejected, extended or handed back until it's over, and never after.** That's so even if its job is in progress again with the same attempt number.
- **A delayed job is never handed out early, and holds up no other.** It keeps its start time until it's acknowledged, or `deliver` or `expire` is told that time. From then on it's in line. `delayed_count()` is the number that are delayed.
- **A rejected job waits as described above,** until the start time that was named, or else for exactly its pause. No start time or deadline is later than `MonotonicTime.distant_future()`.
- **`deliver` hands out a job whenever one is ready, and skips none that is.** Jobs that timed out go first, and the rest in the order that they took their places in line. Those that time out together go by deadline, and then in the order that they were delivered. Those that were delayed by a push or a rejection, and start together, go by start time, and then in the order that they were delayed.
- **Once `deliver` gives none, no job is ready before `next_deadline()`,** unless one is pushed, rejected, handed back or revived. `next_deadline()` is the earliest of all start times and all deadlines but those that never come.
- **A push can use every unused byte once those reach `relocation_threshold`.** Before then it can use all but the pinned ones, and an empty ring has none of those. It still refuses a job that's over `max_job_size`, or if the ring holds `max_jobs`. `used_bytes()` is the total size of the jobs held.
- **Acknowledging or moving a job never makes the ring refuse a push that it would have accepted.**
- **A push moves jobs just when it needs the pinned space,** and moves no more bytes than the ring holds. `relocate` moves a job just when `pinned_bytes()` is above 0 and reaches the threshold.
- **After `Ring.new`, no method allocates or frees memory, and every call ends.** The proof is about a list of the methods, in proved.stet, and a test fails if one is missing from it. Turning a refusal into text does allocate.
- **Only `Ring.new`, `push`, `push_at`, `deliver` and `relocate` can panic.** The proof is about a list of the other methods, which is kept by hand. In those five, no index, sum or conversion fails, apart from the counts under "Checked at run time". That they have no other panic is only tested.

Only tested:
- That rings draw different bits (test/many_rings.stet makes a million).
- That the system provides all of a ring's pages at startup, and that it takes the memory stated above (test/memory.stet).
- The order of jobs that are set aside by timing out.
- That a loop over the jobs that are set aside ends, that it misses none when other jobs leave or join the list in the meantime, and when it sees one twice.
- That a call takes no step for each job that's delayed or in progress (test/any_order.stet has time limits).
- Which jobs are moved, that a push moves no more of them than it takes, and the exact value of `pinned_bytes()`.

The tests also compare the ring with a plain version on generated steps, share one among tasks whose reports come late or never, check every byte of three million jobs, and fill a ring of more than 4 GiB. That last one is skipped on a machine with less than about 9 GiB free. How long calls take is only measured.

Checked at run time, with a panic: that the settings make sense (`max_job_size <= capacity`, `max_jobs <= 2^32 - 8`, `timeout > 0s`, `max_attempts >= 1` and `0s < first_pause <= longest_pause`), and that the counts of jobs, of deliveries and of bytes moved stay below 2^63. If the system refuses the ring's memory, `Ring.new` stops with Stet's out-of-memory error.
