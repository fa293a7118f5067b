# jobring
This package is a queue of jobs for the workers of one program. A job is any string of bytes, and the queue keeps them in a ring whose memory is all allocated at startup.

Workers may acknowledge jobs in any order. A job that isn't acknowledged in time is offered again, and one that keeps failing is set aside. In most rings, one slow job would keep all the finished space behind it from being reused. This one moves that job to the head of the ring, and the job keeps its handle, its bytes and its turn.

## Running a queue
Add the package with `stet add PATH/TO/jobring local/jobring`. Then write `may use Random` below its entry in package.stet, so that each ring can draw an id. This program pushes two jobs, and works until both are done:

```stet
import local/jobring { BackOff, Ring, Settings }
import tasks

fn main() {
  var ring = Ring.new(Settings {
    capacity: 1 << 20,
    max_jobs: 10_000,
    max_job_size: 4096,
    timeout: 30s,
    max_attempts: 5,
    back_off: BackOff { first_pause: 100ms, longest_pause: 5m },  // This is optional.
  })

  // A push fails if the ring is full.
  _ = ring.push("resize photo 17")
  _ = ring.push("send mail to Ada")

  loop {
    now = Clock.monotonic()
    delivery = ring.deliver(now) else {
      // No job is ready, so sleep until one will be. If none will, we're done.
      next = ring.next_deadline() else break
      if tasks.sleep(next - now) is not :woke { return }
      continue
    }

    payload = ring.payload(delivery.job) else panic("it was just delivered")
    job = payload.utf8_lossy()

    // We pretend that resizing fails the first time.
    if job.starts_with("resize") and delivery.attempt == 1 {
      Console.print("failed: {job}")
      _ = ring.reject(delivery)
    } else {
      Console.print("done on attempt {delivery.attempt}: {job}")
      _ = ring.acknowledge(delivery.job)
    }
  }
}
```

`stet run` prints this, with a pause of 100 ms before the last line:

```text
failed: resize photo 17
done on attempt 1: send mail to Ada
done on attempt 2: resize photo 17
```

The ring reads no clock, so you tell it the time when you ask for a job. Once `deliver` gives none, a worker can sleep until `next_deadline()`. If other tasks share the ring, wake the worker sooner when one of them pushes, rejects, hands back or revives a job. A job may be delivered more than once, so its work should be safe to repeat.

The ring takes no lock either. demo/main.stet shows several workers sharing one, and `stet build demo/main.stet -o tmp/demo && tmp/demo` runs it.

## Calls
| Call | What it does |
|-|-|
| `push(payload)` | It stores a job at the back of the line and returns its handle, or fails with `:too_large`, `:too_many_jobs` or `:no_room`. |
| `push_at(payload, start)` | It does the same, but the job is delayed until `start`. |
| `deliver(now)` | It hands out the next job. Those that timed out go first, and the rest go in order. |
| `payload(job)` | It borrows a job's bytes, in one piece. |
| `acknowledge(job)` | It removes a job in any state, and returns false if the job is already gone. |
| `reject(delivery)` | It counts a failed attempt, and sends the job to the back, or delays it if the ring has a `back_off`. |
| `reject_until(delivery, start)` | It counts a failed attempt, and delays the job until `start`, in any ring. |
| `hand_back(delivery)` | It sends the job to the back, with no pause, and uses no attempt. |
| `hand_back_until(delivery, start)` | It does the same, but the job is passed over until `start`. |
| `extend(delivery, deadline)` | It makes a delivery's deadline the later of its own and this one, and uses no attempt. |
| `expire(now)` | It takes back the jobs that timed out, and lets in those whose start times have come, as `deliver` does. |
| `next_deadline()` | It gives the earliest of all deadlines and start times. It ignores jobs that are already in line, and deadlines that never come. |
| `first_set_aside()`, `next_set_aside(job)` | They list the jobs that have used up `max_attempts`, in the order that they were set aside. |
| `revive(job)` | It sends a job that was set aside to the back, with `max_attempts` more attempts. |
| `relocate()` | It moves one old job now, if enough finished space is pinned, so that a later `push` has less to do. |
| `state(job)`, `count(state)` | They say whether a job is `:waiting`, `:in_progress`, `:acknowledged` or `:set_aside`, and how many are. A delayed job is `:waiting`. |
| `start_time(job)`, `delayed_count()` | They give a job's start time, which is none unless it's delayed, and the number of delayed jobs. |
| `used_bytes()`, `pinned_bytes()`, `relocated_bytes()` | They say how many bytes the jobs take, how many finished ones are pinned between jobs, and how many have been copied. |

The five calls that take a delivery return false, and do nothing, if that delivery is over.

## What's proved, and what's only tested
These rules are proved for any settings and any order of calls, as long as the call doesn't panic. The last rule says which calls can.

### Proved of jobs and handles
- **No job is lost.** Each job that was accepted is in one state, and `count` gives the number in each. Only `acknowledge` removes a job, and that job never comes back.
- **A job's bytes are the ones that were pushed,** until it's acknowledged.
- **Moving a job keeps its turn,** and its state, attempts, deadline and start time.
- **A call leaves other jobs as they were,** except that `deliver` and `expire` act on those that are due. A refused push changes nothing, and nor does a call that returns false.
- **An acknowledgment removes its own job or none.** A late one never removes a newer job. Nor does it touch another ring, as long as the two drew different random bits or were each given a different `ring_id`. Each ring makes its own draw of 128 bits, whatever its settings.
- **A loop over the jobs that are set aside misses none,** whether it revives, acknowledges or keeps each one, if the ring gets no other calls in the meantime. Taking a job out of the list doesn't change which comes after it.

### Proved of time and order
- **`deliver` hands out a job whenever one is ready, and skips none that is.** Jobs that timed out go first, and the rest in the order that they took their places in line. Those that time out together go by deadline, and then in the order that they were delivered. Those that were delayed by a push or a rejection, and start together, go by start time, and then in the order that they were delayed.
- **Once `deliver` gives none, no job is ready before `next_deadline()`,** unless one is pushed, rejected, handed back or revived. `next_deadline()` is the earliest of all start times and all deadlines but those that never come.
- **A job times out at its deadline, and never before.** The deadline is `timeout` after the `now` that it was delivered at, unless it's given more time. Once `deliver` or `expire` is told that time, the job waits again, or is set aside if that was its last attempt. But a deadline at the latest possible time never comes, so no job is taken back at the time that it was delivered. A job starts with `max_attempts` attempts, and `revive` gives it that many again.
- **More time never shortens a deadline.** `extend` makes the deadline the later of the two, and changes nothing else about the job.
- **A delivery can be rejected, extended or handed back until it's over, and never after.** That's so even if its job is in progress again with the same attempt number.
- **A delayed job is never handed out early, and holds up no other.** It keeps its start time until it's acknowledged, or `deliver` or `expire` is told that time. From then on it's in line. `delayed_count()` is the number that are delayed.
- **A rejected job waits until the start time that was named,** or else for exactly the pause that's described under "Rejections and pauses". No start time or deadline is later than `MonotonicTime.distant_future()`.
- **Handing a job back never sets it aside, and leaves it exactly the attempts that it had before that delivery.** The job takes its place at the back of the line right then, and keeps it while it's delayed until any start time that was named. From that time on, only jobs that timed out or took their places earlier go before it.

### Proved of space and panics
- **A push can use every unused byte once those reach `relocation_threshold`.** Before then it can use all but the pinned ones, and an empty ring has none of those. It still refuses a job that's over `max_job_size`, or if the ring holds `max_jobs`. `used_bytes()` is the total size of the jobs held.
- **Acknowledging or moving a job never makes the ring refuse a push that it would have accepted.**
- **A push moves jobs just when it needs the pinned space,** and moves no more bytes than the ring holds. `relocate` moves a job just when `pinned_bytes()` is above 0 and reaches the threshold.
- **After `Ring.new`, no method allocates or frees memory, and every call ends.** The proof is about a list of the methods, in proved.stet, and a test fails if one is missing from it. Turning a refusal into text does allocate.
- **Only `Ring.new`, `push`, `push_at`, `deliver` and `relocate` can panic.** The proof is about a list of the other methods, which is kept by hand. In those five, no index, sum or conversion fails, apart from the counts that are checked at run time. That they have no other panic is only tested.

### Only tested
Nothing proves these, but the tests check them:
- That rings draw different bits (test/many_rings.stet makes a million).
- That the system provides all of a ring's pages at startup, and that it takes the memory stated under "Space" (test/memory.stet).
- The order of jobs that are set aside by timing out.
- That a loop over the jobs that are set aside ends, that it misses none when other jobs leave or join the list in the meantime, and when it sees one twice.
- That a call takes no step for each job that's delayed or in progress (test/any_order.stet has time limits).
- Which jobs are moved, that a push moves no more of them than it takes, and the exact value of `pinned_bytes()`.

The tests also compare the ring with a plain version on generated steps, share one among tasks whose reports come late or never, check every byte of three million jobs, and fill a ring of more than 4 GiB. That last one is skipped on a machine with less than about 9 GiB free. How long calls take is only measured.

### Checked at run time
The program panics unless the settings make sense, which means `max_job_size <= capacity`, `max_jobs <= 2^32 - 8`, `timeout > 0s`, `max_attempts >= 1` and `0s < first_pause <= longest_pause`. It also panics if the count of jobs, of deliveries or of bytes moved would reach 2^63. If the system refuses the ring's memory, `Ring.new` stops with Stet's out-of-memory error.

## Finer points
### Deadlines
A job times out at its deadline exactly, but only once `deliver` or `expire` is told that time. Until then its worker may still reject it, hand it back or ask for more time. Times may come in any order, and each delivery gets its exact deadline even if the ring was told a later time before.

A late acknowledgment still removes its own job, even if that has since been offered to another worker, delayed or set aside.

A deadline at `MonotonicTime.distant_future()` never comes, whether the delivery got it from its time, the timeout or `extend`. The job stays in progress until it's acknowledged, rejected or handed back. A start time there does come. So to fetch each waiting job once, as at shutdown, deliver at that time until there's none. Any job in progress that has an earlier deadline times out then.

### Start times
A job that's given a start time is delayed until `deliver` or `expire` is next told that time or a later one. That's so even if the ring was told a later time before. Meanwhile the job takes its space, and can be moved or acknowledged, but not revived. If a push or a rejection delayed it, it joins the back of the line when its time comes.

### Rejections and pauses
With a `back_off`, a rejected job starts again at the time of that delivery plus a pause, even if the delivery was given more time. The pause is `first_pause` for its first attempt, and is doubled for each further one, up to `longest_pause`. Attempts that timed out count towards the doubling, but a timeout brings no pause. Nor does `revive`, which starts the doubling again. Rejecting a job's last attempt sets it aside at once.

Work that takes longer than its pause to fail has already used that pause up. So call `reject_until` if you want to wait from the time of the failure.

### Handing a job back
Hand a job back when it's not the job's fault that you can't start it. Its next delivery shows the same attempt number and gets a whole timeout, and the one that you handed back adds nothing to the doubling. There's no limit on how often, so a loop that delivers and calls `hand_back` never runs out of jobs.

To wait for a busy service, call `hand_back_until` with a later time. The job takes its place at the back of the line right away. Once the ring is told that time, the job goes ahead of just those that took their places after it was handed back, so new jobs can't starve it.

### Jobs that are set aside
A job that's set aside keeps its bytes and its handle, and counts against the ring's limits, until you acknowledge or revive it. A ring that's full of such jobs refuses new ones, and drops none.

A loop from `first_set_aside()` may revive, acknowledge or keep each job, and then ask for `next_set_aside(job)`. The latest job to leave the list answers as if it still had its place there. Any other job that isn't set aside leads to the first that is, and another ring's handle leads to none. So a loop may see a job twice in two cases:
- The loop's job has left the list, and another leaves before the loop asks for the next. It then starts again from the first, and sees the ones that it kept.
- A job that it revived is set aside again, at the end of the list.

Ask for the next job before a worker can fail the one that you revived, as by holding your lock for both calls. Once that job is set aside again, the next is the one after its new place, and the loop would skip those in between.

### Several rings
A handle belongs to the ring that made it, and every other ring ignores it. Each ring draws 128 random bits to tell itself apart, even if it's given a `ring_id`. That needs a `Random` that doesn't repeat itself, and the one in a test with generated inputs does. So if such a test has several rings, say `with Random = FakeRandom.new()`, or give each ring a different `ring_id`.

### Space
A ring takes `capacity + max_job_size + 152 * max_jobs` bytes, all at startup. A handle takes 40 bytes.

Finished space is *pinned* while it lies between jobs that the ring still holds. Once at least `relocation_threshold` bytes are unused, pinned or not, a push can use them all. If it needs pinned ones, it moves jobs, oldest first and no more than it takes. With fewer unused, it moves nothing, and can use all but the pinned ones. The threshold is an eighth of the capacity unless you set it, so by default there's room for any job that leaves the ring at most 7/8 full. A threshold of 0 lets you use every byte, but a ring that's kept full may then copy most of its contents for each push. `relocate` only moves a job once the pinned bytes alone reach the threshold.

### Speed
Apart from copying bytes, a call takes constant time for each job that it acts on while times come in order, or nearly so, and logarithmic time when they don't. For jobs that are handed back, the start times have to be exactly in order. No call takes a step for each job that's delayed or in progress. But one `push` may move every job that the ring holds, and one `deliver` or `expire` acts on every job that's due.

A million jobs with shuffled start times are pushed and delivered in about 2 s, or 3 s if they were handed back with those times. Two batches of 80,000 deliveries, with the earlier time second, take under 40 ms (test/any_order.stet).

These are the times to push, deliver and acknowledge a job on one core, with acknowledgments in random order (`stet build bench/main.stet -o tmp/bench && tmp/bench`):

| Load | A job | Bytes moved for each one pushed |
|-|-:|-:|
| Jobs of about 64 bytes, 64 in progress | 70 ns | 0 |
| The same, with 1,000 that never finish | 75 ns | 0.06 |
| A ring of 1 MiB that's kept full | 280 ns | 3.2 |
| A ring of 64 MiB that's kept full | 750 ns | 2.6 |
| Jobs of about 64 KiB | 9 µs | 0 |

A program's first release repeats some of the package's proofs. For the example above, with an empty cache, it takes 40 to 50 s on four cores.
