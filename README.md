# jobring
A queue of variable-length jobs in a fixed ring of bytes. Workers acknowledge jobs in any order, and a job that isn't acknowledged in time is offered again. One that keeps failing is set aside. When a slow job pins the finished space behind it, it's copied to the head of the ring, and keeps its handle, its bytes and its turn.

Add the package with `stet add PATH/TO/jobring local/jobring`, and write `may use Random` below its entry in package.stet, so that each ring can draw an id. Then:

```stet
import local/jobring { Ring, Settings }

fn main() {
  var ring = Ring.new(Settings {
    capacity: 1 << 20,
    max_jobs: 10_000,
    max_job_size: 4096,
    timeout: 30s,
    max_attempts: 5,
  })

  _ = ring.push("resize photo 17")  // This fails if the ring is full.

  while ring.deliver(Clock.monotonic()) is some(delivery) {
    payload = ring.payload(delivery.job) else panic("it was just delivered")
    Console.print("attempt {delivery.attempt}: {payload.utf8_lossy()}")
    _ = ring.acknowledge(delivery.job)  // Or ring.reject(delivery), if the work failed.
  }
}
```

The ring reads no clock and takes no lock. demo/main.stet shows several workers sharing one: `stet build demo/main.stet -o tmp/demo && tmp/demo`.

## Calls
| Call | What it does |
|-|-|
| `push(payload)` | Stores a job and returns its handle, or fails with `:too_large`, `:too_many_jobs` or `:no_room`. |
| `deliver(now)` | Hands out the next job. Those that timed out go first, and the rest in order. |
| `payload(job)` | Borrows a job's bytes, in one piece. |
| `acknowledge(job)` | Removes a job in any state, even after its deadline. Returns false if it's already gone. |
| `reject(delivery)` | Counts a failed attempt, and sends the job to the back. Returns false if that delivery is over. |
| `expire(now)`, `next_deadline()` | Takes back the jobs that timed out, as `deliver` does, and says when the next one will. |
| `first_set_aside()`, `next_set_aside(job)` | List the jobs that used up `max_attempts`. They keep their space until you acknowledge or revive them. |
| `revive(job)` | Sends a job that was set aside to the back, with `max_attempts` more attempts. |
| `relocate()` | Moves one old job now, if enough is pinned, so that a later `push` has less to do. |
| `state(job)`, `count(state)` | A job is `:waiting`, `:in_progress`, `:acknowledged` or `:set_aside`. |
| `used_bytes()`, `pinned_bytes()`, `relocated_bytes()` | Say how the space is used, and how much has been copied. |

A job may be delivered more than once, so its work should be safe to repeat. A handle belongs to the ring that made it, and every other ring ignores it, since each draws 128 random bits to tell itself apart. That needs a `Random` that doesn't repeat itself, and the one in a test with generated inputs does. So if such a test has several rings, say `with Random = FakeRandom.new()`, or give each ring a different `ring_id`.

## Space and time
A ring takes `capacity + max_job_size + 64 * max_jobs` bytes, all at startup.

Jobs are moved when a `push` needs the space and at least `relocation_threshold` finished bytes are pinned. That's an eighth of the capacity unless you set it, so by default there's room for any job that leaves the ring at most 7/8 full. A threshold of 0 lets you use every byte, but a ring that's kept full may then copy most of its contents for each push.

Calls take constant time, apart from copying bytes and taking back jobs that timed out. One `push` may move every job that the ring holds. A `deliver` whose `now` is earlier than that of jobs in progress takes a step for each of them. So read the clock for each delivery: if two workers each use one reading for a batch of 80,000, and the earlier reading arrives second, that takes 13 s.

These are the times to push, deliver and acknowledge a job on one core, with acknowledgments in random order (`stet build bench/main.stet -o tmp/bench && tmp/bench`):

| Load | A job | Bytes moved for each one pushed |
|-|-:|-:|
| Jobs of about 64 bytes, 64 in progress | 45 ns | 0 |
| The same, with 1,000 that never finish | 45 ns | 0.06 |
| A ring of 1 MiB that's kept full | 210 ns | 3.2 |
| A ring of 64 MiB that's kept full | 620 ns | 2.6 |
| Jobs of about 64 KiB | 8 µs | 0 |

## What's proved, and what's tested
Proved, for any settings and any order of calls:
- **No job is lost.** Each job that was accepted is in one state, and `count` gives the number in each. Only `acknowledge` removes a job, and that job never comes back. A job that's set aside is in the list that starts at `first_set_aside()`.
- **A job's bytes are the ones that were pushed,** until it's acknowledged. No method changes them, whatever it adds, moves or removes.
- **Moving a job keeps its turn.** `push` and `relocate` leave every job that was there with its state, bytes, attempts, deadline and turn. `acknowledge`, `reject` and `revive` do the same for every job but their own. A refused push changes nothing, and nor does a call that returns false.
- **An acknowledgment removes its own job or none.** A late one doesn't touch a newer job in the same slot, since no two pushes to a ring return the same id. Nor does it touch a ring that drew other random bits, or was given another `ring_id`. Each ring keeps all 128 bits of a draw of its own, whatever its settings.
- **A job times out at its deadline, and never before.** That's `timeout` after the `now` that it was delivered at, or `MonotonicTime.distant_future()` if that's sooner. Once `deliver` or `expire` is told that time, the job waits again, or is set aside if that was the last of its `max_attempts`. `reject` ends just the delivery that it's given, and `revive` gives `max_attempts` more. `next_deadline()` is the earliest deadline.
- **`deliver` hands out a job whenever one is waiting, and passes none over.** Jobs that timed out go first, and the rest in the order that they were pushed, rejected or revived.
- **A slow job doesn't block the space behind it.** A push is accepted if the job is no larger than `max_job_size`, the ring holds fewer than `max_jobs`, and it would leave `relocation_threshold` bytes unused. One that would leave less is accepted just when it fits without the pinned bytes, or fits with them and `pinned_bytes()` has reached the threshold. So an empty ring has room for any job. A push moves jobs only if it needs pinned bytes, and `relocate` moves one just when enough are pinned. `used_bytes()` is the total size of the jobs held, and one push moves no more bytes than that.
- **After `Ring.new`, no method allocates or frees memory, and every call ends.** The proof is about a list of the methods, in proved.stet, and a test fails if a public function is missing from that list. Turning a refusal into text does allocate.
- **No index, sum or conversion fails,** apart from the counters below. Only `Ring.new`, `push`, `deliver` and `relocate` can panic at all. That's proved of another list in proved.stet, which is kept by hand.

Only tested:
- That rings draw different bits (test/many_rings.stet makes a million).
- That the system provides all of a ring's pages at startup, and that it takes the memory stated above (test/memory.stet).
- The order of jobs that have the same deadline, and of those that are set aside by timing out.
- Which jobs are moved, that a push moves no more of them than it takes, and the exact value of `pinned_bytes()`.

The tests also compare the ring with a plain version on generated steps, share one among tasks whose reports come late or never, check every byte of three million jobs, and fill a ring of more than 4 GiB. That last one is skipped on a machine with less than about 9 GiB free. How long calls take is only measured, by the benchmark.

Checked at run time, with a panic: that the settings make sense (`max_job_size <= capacity`, `max_jobs <= 2^32 - 8`, `timeout > 0s` and `max_attempts >= 1`), and that the counts of jobs, of a job's attempts and of bytes moved stay below 2^63. If the system refuses the ring's memory, `Ring.new` stops with Stet's out-of-memory error.
