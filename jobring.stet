// A queue of variable-length jobs in a fixed ring of bytes, which workers acknowledge in any order.
//
// Each job has a slot for as long as the ring holds it. The slot's place in line is the job's
// turn, and the ByteRing knows where the slot's bytes are. Neither depends on the other.

pub module

// Every index, sum and conversion has to be proved, here and in the modules that this imports.
must only panic explicitly

import ./byte_ring { ByteRing }
import ./chains { Chains, Slot, max_slots, no_chain }
import ./queue { Queue }
import ./timers { Timers }

pub type Attempts = u32 where it >= 1

// How long a rejected job is delayed, from the time of that delivery. The pause after its first
// attempt is doubled for each further one, up to the longest.
pub data BackOff { first_pause: Duration, longest_pause: Duration }
  where 0s < first_pause <= longest_pause

pub data Settings {
  // How many bytes of jobs the ring can hold. Jobs have no headers or padding.
  capacity: Size,
  max_jobs: Size,
  max_job_size: Size,
  // How long a worker has to acknowledge a job.
  timeout: Duration,
  // A job is set aside once this many of its deliveries have timed out or been rejected.
  max_attempts: Attempts,
  // How many bytes have to be unused before a push may move old jobs, and how many have to be
  // pinned before `relocate` does. None means an eighth of the capacity. With 0, every byte can be
  // used, but a full ring copies much more.
  relocation_threshold: Size? = none,
  // Rings ignore each other's handles with or without this, since each draws 128 random bits. Those
  // that are given different numbers do so even if they draw the same bits, as in a generated test.
  ring_id: u32? = none,
  // With none, a rejected job goes straight to the back of the line.
  back_off: BackOff? = none,
} where max_job_size <= capacity and max_jobs <= max_slots and timeout > 0s

// Tells a ring from every other, including one that was made from the same settings.
pub type Identity { given: u32, drawn: (u64, u64) }
Identity is Equal

// Refers to one job for good. A slot is reused, but an id never is. Ids count up from 0.
pub type Handle { ring_id: Identity, slot: Slot, pub readonly id: Int }
Handle is Equal

pub type State = waiting | in_progress | acknowledged | set_aside

// One offer of a job to a worker. A job's first is attempt 1. If it's handed back, the next has the
// same attempt number.
pub type Delivery {
  pub readonly job: Handle,
  pub readonly attempt: Int,
  // The serial number of its deadline's timer, which tells it from the ring's other deliveries.
  serial: u64,
}

Delivery is Equal

pub type Refusal = too_large | too_many_jobs | no_room

Refusal is Shown {
  fn text(self) -> Text {
    match self {
      :too_large => "the job is larger than the ring's max_job_size"
      :too_many_jobs => "the ring already holds max_jobs jobs"
      :no_room => "the ring has no room for the job"
    }
  }
}

// Every slot is at exactly one stage. The line is the overdue jobs, which timed out, and then the
// queued ones. A delayed job is passed over if it was handed back, and so has its place in the
// queue, or else scheduled. A stage that isn't a chain is in order of its jobs' places or timers.
table Stage   | state: State  | is_chain: Bool | is_delayed: Bool {
  vacant      | :acknowledged | true           | false
  queued      | :waiting      | false          | false
  overdue     | :waiting      | true           | false
  scheduled   | :waiting      | false          | true
  passed_over | :waiting      | false          | true
  in_progress | :in_progress  | false          | false
  set_aside   | :set_aside    | true           | false
}

const stage_count = Stage.all.size

// A deadline that's later than this never comes. Deadlines stop at the latest possible time, so a
// job that's delivered then would otherwise be due at once.
const last_deadline = MonotonicTime.distant_future() - 1us

// The two small fields are side by side, so that this takes 32 bytes in a development build too.
data Job {
  id: Int,
  // Its deliveries, less those that were handed back. This doesn't start again when it's revived.
  attempts: Int = 0,
  attempts_left: u32 = 0,
  stage: Stage,
  // The time of its latest delivery, which a pause is counted from.
  delivered_at: MonotonicTime = MonotonicTime.distant_past(),
}

// Where a job was in the list of those that are set aside, before it was revived or acknowledged.
// This names the job before it, since one that's set aside later may come after it.
data Gap { job: Handle, previous: Slot? }

// A copy of a ring would allocate, and would hand out every job a second time, so it's unique.
pub unique type Ring {
  pub readonly settings: Settings,
  ring_id: Identity,
  jobs: List<Job>,
  chains: Chains,
  queue: Queue,
  deadlines: Timers,
  starts: Timers,
  stage_sizes: [Int; stage_count],
  payloads: ByteRing,
  next_id: Int = 0,
  latest_gap: Gap? = none,
}
  claim @jobs.size == @settings.max_jobs
    and @chains.slot_count == @jobs.size
    and @chains.chain_count() == stage_count
    and @queue.slot_count() == @jobs.size
    and @deadlines.slot_count() == @jobs.size
    and @starts.slot_count() == @jobs.size
  claim if @settings.ring_id is some(id) { @ring_id.given == id }
  claim @payloads.capacity == @settings.capacity
    and @payloads.slot_count() == @jobs.size
    and @payloads.max_payload_size() == @settings.max_job_size
  // Each slot is at the stage that it names, and at no other.
  claim every slot, job in @jobs {
    @chains.chain_of(slot) == (if job.stage.is_chain { Int(job.stage) } else { no_chain })
      and @queue.has(slot) == (job.stage == :queued)
      and @deadlines.has(slot) == (job.stage == :in_progress)
      and @starts.has(slot) == job.stage.is_delayed
  }
  claim every slot, job in @jobs {
    if job.stage == :passed_over { @queue.was_ever_placed(slot) }
  }
  claim if @latest_gap?.previous is some(slot) { @chains.chain_of(slot) == Int(Stage.set_aside) }
  claim every stage: Stage {
    @stage_sizes[Int(stage)] == @jobs.count(job => job.stage == stage)
  }
  claim @stage_sizes[0]
      + @stage_sizes[1]
      + @stage_sizes[2]
      + @stage_sizes[3]
      + @stage_sizes[4]
      + @stage_sizes[5]
      + @stage_sizes[6]
    == @jobs.size
  // Only a job takes up bytes, and one that's waiting has an attempt left.
  claim every slot, job in @jobs {
    if job.stage == :vacant { @payloads.contents(slot).size == 0 } else { job.id < @next_id }
  }
  claim every job in @jobs {
    if job.stage.state == :waiting { job.attempts_left > 0 }
  }
  // A job in progress has used an attempt, which `hand_back` can return.
  claim every job in @jobs {
    in_use = if job.stage == :in_progress { 1 } else { 0 }
    job.attempts >= in_use and job.attempts_left + in_use <= @settings.max_attempts
  }
  // It holds no more jobs than it has accepted.
  claim @jobs.size - @stage_sizes[Int(Stage.vacant)] <= @next_id
  // A job is delayed at most once for its push and once for each delivery that has ended. So
  // `reject` can't overflow that count, and never panics.
  claim @starts.added + @stage_sizes[Int(Stage.in_progress)] <= @next_id + @deadlines.added
    and @deadlines.added <= Int.max_value()
  // In the same way, it takes at most one place in the queue for each of those.
  claim @queue.added
      + @stage_sizes[Int(Stage.scheduled)]
      + @stage_sizes[Int(Stage.in_progress)]
      + @stage_sizes[Int(Stage.set_aside)]
    <= @next_id + @deadlines.added
  // No job is in two slots.
  claim every a in 0..@jobs.size {
    every b in 0..@jobs.size {
      if a != b and @jobs[a].stage != :vacant and @jobs[b].stage != :vacant {
        @jobs[a].id != @jobs[b].id
      }
    }
  }
  // Only a push uses up an id, so no id is given out twice.
  claim every pub method except [push, push_at] { @next_id == old @next_id }
  claim every pub method {
    @ring_id == old @ring_id and identical(@settings, old @settings)
  }
  // Only `acknowledge` removes a job, and nothing changes a job's bytes.
  claim every pub method except [acknowledge] {
    every job: Handle {
      if (old self).holds(job) { @payload(job) == (old self).payload(job) }
    }
  }
  // A job that has been acknowledged never comes back.
  claim every pub method {
    every job: Handle {
      if (old self).state(job) == :acknowledged { @state(job) == :acknowledged }
    }
  }
  // A worker keeps its job, and its deadline, until it reports, asks for more time or the ring is
  // told the time.
  claim every pub method except [
    acknowledge,
    reject,
    reject_until,
    hand_back,
    hand_back_until,
    extend,
    deliver,
    expire,
  ] {
    every job: Handle {
      if (old self).state(job) == :in_progress {
        @record(job) == (old self).record(job) and @deadline(job) == (old self).deadline(job)
      }
    }
  }
  // A delivery that's over stays over, even if its job is delivered on the same attempt again.
  claim every pub method {
    every delivery: Delivery {
      if (old self).has_made(delivery) {
        @has_made(delivery) and ((old self).is_current(delivery) or not @is_current(delivery))
      }
    }
  }
  // No deadline is ever shortened.
  claim every pub method {
    every job: Handle {
      if (old self).deadline(job) is some(before)
          and @deadline(job) is some(after)
          and @record(job).attempts == (old self).record(job).attempts {
        before <= after
      }
    }
  }
  // A delayed job keeps its start time until it's acknowledged or the ring is told the time.
  claim every pub method except [acknowledge, deliver, expire] {
    every job: Handle {
      if (old self).start_time(job) is some(start) { @start_time(job) == start }
    }
  }
  // A job is never set aside while it has attempts left.
  claim every pub method {
    every job: Handle {
      if @state(job) == :set_aside and (old self).state(job) != :set_aside {
        (old self).record(job).attempts_left == 0
      }
    }
  }
  claim every pub method except [push, push_at, acknowledge] { @used_bytes() == old @used_bytes() }
  // Only a push can take away the room for a job.
  claim every pub method except [push, push_at] {
    every size: Size {
      if (old self).has_room_for(size) { @has_room_for(size) }
    }
  }

// Allocates all the memory that the ring will ever use: capacity + max_job_size bytes, and 152 more
// for each of max_jobs.
pub fn Ring.new(settings: Settings) -> Ring uses Random {
  claim identical(result.settings, settings) and result.next_id == 0 and result.used_bytes() == 0
  claim last Random.bytes(16) returned bytes
    and result.ring_id.drawn == (bytes.load_le64(0), bytes.load_le64(8))
  claim every job: Handle { not result.holds(job) }

  var chains = Chains.new(settings.max_jobs, stage_count), stage_sizes = [0; stage_count]
  for slot in 0..settings.max_jobs {
    invariant every other in 0..settings.max_jobs {
      chains.chain_of(other) == if other < slot { Int(Stage.vacant) } else { no_chain }
    }

    chains.push_back(Int(Stage.vacant), Slot(slot))
  }

  stage_sizes[Int(Stage.vacant)] = settings.max_jobs

  noise = Random.bytes(16)
  drawn = (noise.load_le64(0), noise.load_le64(8))

  Ring {
    settings,
    ring_id: Identity { given: settings.ring_id else 0, drawn },
    // If these were all zeros, the system would put off providing their pages.
    jobs: List.filled(settings.max_jobs, Job { id: -1, stage: :vacant }),
    chains,
    queue: Queue.new(settings.max_jobs),
    deadlines: Timers.new(settings.max_jobs),
    starts: Timers.new(settings.max_jobs),
    stage_sizes,
    payloads: ByteRing.new(settings.capacity, settings.max_job_size, settings.max_jobs),
  }
}

// Copies a job into the ring, at the back of the line. If it needs space that old jobs have pinned,
// and enough is unused, they're moved first, oldest first and no more of them than it takes.
pub fn Ring.push(edit self, payload: [u8]) -> Handle fails Refusal {
  claim if fails { identical(self, old self) }
  claim if succeeds { result.id == old @next_id and @next_id == result.id + 1 }
  claim if succeeds {
    @state(result) == :waiting
      and @payload(result) == some(payload)
      and @is_last_in(:queued, result)
      and @record(result).attempts == 0
      and @record(result).attempts_left == @settings.max_attempts
      and result.ring_id == @ring_id
      and @used_bytes() == old @used_bytes() + payload.size
  }

  // However many jobs it moves, it leaves them as they were, and adds just the one.
  claim every other: Handle {
    if (old self).state(other) is not none {
      @leaves_alone(other, old self)
    } else {
      not @holds(other) or (succeeds and other == result)
    }
  }

  claim succeeds == (old self).accepts(payload.size)
  claim (fails :too_large) == (payload.size > @settings.max_job_size)
  claim if fails :too_many_jobs { @is_full_of_jobs() }
  claim if fails :no_room { not @has_room_for(payload.size) }
  claim if succeeds { @has_moved_only_for(payload.size, old self) }

  @accept(payload, none)
}

// Pushes a job that's delayed until `deliver` or `expire` is next told `start` or a later time.
// Only then does it join the back of the line.
pub fn Ring.push_at(edit self, payload: [u8], start: MonotonicTime) -> Handle fails Refusal {
  claim if fails { identical(self, old self) }
  claim if succeeds { result.id == old @next_id and @next_id == result.id + 1 }
  claim if succeeds {
    @state(result) == :waiting
      and @payload(result) == some(payload)
      and @start_time(result) == start
      and @is_last_in(:scheduled, result)
      and @record(result).attempts == 0
      and @record(result).attempts_left == @settings.max_attempts
      and @used_bytes() == old @used_bytes() + payload.size
  }

  claim every other: Handle {
    if (old self).state(other) is not none {
      @leaves_alone(other, old self)
    } else {
      not @holds(other) or (succeeds and other == result)
    }
  }

  claim succeeds == (old self).accepts(payload.size)
  claim (fails :too_large) == (payload.size > @settings.max_job_size)
  claim if fails :too_many_jobs { @is_full_of_jobs() }
  claim if fails :no_room { not @has_room_for(payload.size) }
  claim if succeeds { @has_moved_only_for(payload.size, old self) }

  @accept(payload, start)
}

// Hands out the job whose turn it is, or returns none if no job is in line. It first does what
// `expire` does.
pub fn Ring.deliver(edit self, now: MonotonicTime) -> Delivery? {
  // It hands out a job if any is ready, and that uses up one of the job's attempts.
  claim every job: Handle {
    if (old self).is_ready(job, now) { result is not none }
  }

  claim if result is some(Delivery { job, attempt, serial }) {
    before = (old self).record(job)
    (old self).is_ready(job, now)
      and attempt == before.attempts + 1
      and @record(job) == Job {
        ..before,
        stage: :in_progress,
        attempts: attempt,
        attempts_left: u32(before.attempts_left - 1),
        delivered_at: now,
      }
      and @deadline(job) == now + @settings.timeout
      and @is_last_in(:in_progress, job)
      and serial == @rank(job)
  }

  claim if result is some(delivery) { @has_made(delivery) and not (old self).has_made(delivery) }

  // No job that's ready is passed over.
  claim if result is some(delivery) {
    every other: Handle {
      if other != delivery.job and (old self).is_ready(other, now) {
        (old self).is_ahead(delivery.job, other)
      }
    }
  }

  claim every other: Handle { other == result?.job or @has_only_aged(other, old self, now) }
  claim @keeps_the_order_of(old self)

  spec at_first = self
  @expire(now)
  slot = try @first_in_line()
  proof was_ahead(at_first, self, @handle_of(slot), now)
  @lease(slot, now)
  Delivery { job: @handle_of(slot), attempt: @jobs[slot].attempts, serial: @deadlines.serial(slot) }
}

// Takes back each job in progress whose deadline is `now` or earlier. It waits again, or is set
// aside if that was its last attempt. A deadline at the latest possible time never comes. Each
// delayed job whose start time is `now` or earlier joins the line: at its place if it was handed
// back, and otherwise at the back.
pub fn Ring.expire(edit self, now: MonotonicTime) {
  claim every job: Handle { @has_only_aged(job, old self, now) }
  claim @keeps_the_order_of(old self)

  @take_back_timed_out(min(now, last_deadline))

  // This test keeps rings that delay nothing from paying for it.
  if @delayed_count() > 0 { @release_delayed(now) }
}

// The earliest of all start times, and of the deadlines that will come. An idle worker can sleep
// until then, or until a job is pushed, rejected, handed back or revived.
pub fn Ring.next_deadline(self) -> MonotonicTime? {
  claim every job: Handle {
    if @due_time(job) is some(time) { result is some(next) and next <= time }
  }

  claim if result is some(next) {
    any slot in 0..@jobs.size { @due_time(@handle_of(Slot(slot))) == next }
  }

  deadline = @deadlines.first_time() else return @starts.first_time()
  if deadline > last_deadline { return @starts.first_time() }
  start = @starts.first_time() else return deadline
  min(deadline, start)
}

// Removes a job, whatever state it's in. Returns false, and does nothing, if it's already gone.
pub fn Ring.acknowledge(edit self, job: Handle) -> Bool {
  claim result == ((old self).payload(job) is not none) and @payload(job) is none
  claim result or identical(self, old self)
  claim if result {
    job.ring_id == @ring_id
      and @state(job) == :acknowledged
      and not @is_full_of_jobs()
      and @used_bytes() == old @used_bytes() - ((old self).payload(job)?.size else 0)
  }

  claim every other: Handle { other == job or @leaves_alone(other, old self) }
  claim if (old self).state(job) == :set_aside { @has_left_a_gap(job, old self) }

  slot = @slot_of(job) else return false
  if @jobs[slot].stage == :set_aside { @latest_gap = Gap { job, previous: @chains.previous(slot) } }
  @payloads.remove(slot)

  // This slot is the first to be reused, while it's still in the processor's cache.
  leave(@jobs[slot].stage, slot, edit @chains, edit @queue, edit @deadlines, edit @starts)
  @jobs[slot].reassign(:vacant, edit @stage_sizes)
  @chains.push_front(Int(Stage.vacant), slot)
  true
}

// Reports that a delivery failed, without waiting for its deadline. The job is delayed if the ring
// has a back-off, and otherwise goes to the back of the line. If that was its last attempt, it's
// set aside at once. Returns false, and does nothing, if the delivery has already ended.
pub fn Ring.reject(edit self, delivery: Delivery) -> Bool {
  spec job = delivery.job
  spec before = (old self).record(job)

  claim result == (old self).is_current(delivery)
  claim result or identical(self, old self)
  claim if result { @has_rejected(job, old self, @settings.end_of_pause(before)) }
  claim every other: Handle { other == job or @leaves_alone(other, old self) }

  slot = @slot_leased_by(delivery) else return false
  @retry(slot, @backed_off_start(slot))
  true
}

// Rejects a delivery, and delays the job until `start` in place of any pause.
pub fn Ring.reject_until(edit self, delivery: Delivery, start: MonotonicTime) -> Bool {
  spec job = delivery.job

  claim result == (old self).is_current(delivery)
  claim result or identical(self, old self)
  claim if result { @has_rejected(job, old self, start) }
  claim every other: Handle { other == job or @leaves_alone(other, old self) }

  slot = @slot_leased_by(delivery) else return false
  @retry(slot, start)
  true
}

// Ends a delivery without using an attempt, for a worker that couldn't start the job. The job goes
// to the back of the line, with no pause. Returns false, and does nothing, if the delivery has
// already ended.
pub fn Ring.hand_back(edit self, delivery: Delivery) -> Bool {
  spec job = delivery.job

  claim result == (old self).is_current(delivery)
  claim result or identical(self, old self)
  claim if result { @has_handed_back(job, old self, :queued) }
  claim every other: Handle { other == job or @leaves_alone(other, old self) }
  claim if result { @has_a_delay_to_spare() }  // `hand_back_until` relies on this.

  slot = @slot_leased_by(delivery) else return false
  @deadlines.remove(slot)
  @jobs[slot].reassign(:queued, edit @stage_sizes)
  @jobs[slot].attempts -= 1
  @jobs[slot].attempts_left += 1
  @queue.push_back(slot)
  true
}

// Hands a delivery back, and delays the job until `start`. It takes its place at the back of the
// line now, and is passed over until then.
pub fn Ring.hand_back_until(edit self, delivery: Delivery, start: MonotonicTime) -> Bool {
  spec job = delivery.job

  claim result == (old self).is_current(delivery)
  claim result or identical(self, old self)
  claim if result {
    @has_handed_back(job, old self, :passed_over) and @start_time(job) == start
  }

  claim every other: Handle { other == job or @leaves_alone(other, old self) }

  if not @hand_back(delivery) { return false }
  @delay(delivery.job.slot, :passed_over, start)
  true
}

// Gives a delivery more time: its deadline becomes the later of its own and this one. That uses no
// attempt. Returns false, and does nothing, if the delivery has already ended.
pub fn Ring.extend(edit self, delivery: Delivery, deadline: MonotonicTime) -> Bool {
  spec job = delivery.job
  spec before = (old self).record(job)

  claim result == (old self).is_current(delivery)
  claim result or identical(self, old self)
  claim if result {
    (old self).deadline(job) is some(was) and @deadline(job) == max(was, deadline)
  }

  claim @record(job) == before and @rank(job) == (old self).rank(job)
  claim every other: Handle { other == job or @leaves_alone(other, old self) }

  slot = @slot_leased_by(delivery) else return false
  @deadlines.postpone(slot, deadline)
  true
}

// Sends a job that was set aside to the back of the line, with max_attempts more attempts. Returns
// false, and does nothing, for any other job.
pub fn Ring.revive(edit self, job: Handle) -> Bool {
  spec before = (old self).record(job)

  claim result == ((old self).state(job) == :set_aside)
  claim result or identical(self, old self)
  claim if result {
    @record(job) == Job { ..before, stage: :queued, attempts_left: @settings.max_attempts }
      and @is_last_in(:queued, job)
      and @has_left_a_gap(job, old self)
  }

  claim every other: Handle { other == job or @leaves_alone(other, old self) }

  slot = @slot_of(job) else return false
  if @jobs[slot].stage != :set_aside { return false }
  @latest_gap = Gap { job, previous: @chains.previous(slot) }
  @jobs[slot].attempts_left = @settings.max_attempts
  @send_to_back(slot, :queued)
  true
}

// The job that has been set aside the longest.
pub fn Ring.first_set_aside(self) -> Handle? {
  claim if result is some(first) { @state(first) == :set_aside }
  claim every job: Handle {
    if @state(job) == :set_aside {
      result is some(first) and (first == job or @rank(first) < @rank(job))
    }
  }

  @handle_of(try @first_in(:set_aside))
}

// The job that was set aside after this one. For the latest job to leave the list, it answers as if
// that were still there. For any other that isn't set aside it gives the first, so that a loop
// misses none. Returns none if the handle is from another ring.
pub fn Ring.next_set_aside(self, job: Handle) -> Handle? {
  claim if result is some(next) { @is_listed_after(next, job) }
  claim every later: Handle {
    if @is_listed_after(later, job) {
      result is some(next) and (next == later or @rank(next) < @rank(later))
    }
  }

  previous: Slot? = if (try @state(job)) == :set_aside {
    job.slot
  } else if @latest_gap?.job == job {
    @latest_gap?.previous
  } else {
    none
  }

  if previous is some(slot) { @handle_of(try @chains.next(slot)) } else { @first_set_aside() }
}

// Moves the oldest job to the head if enough finished space is pinned, and returns it. You never
// have to call this, but doing so when idle leaves less copying for `push`.
pub fn Ring.relocate(edit self) -> Handle? {
  // States, turns and deadlines are all kept outside `payloads`.
  claim identical(self, Ring { ..old self, payloads: @payloads })
  claim every job: Handle { @leaves_alone(job, old self) }
  claim if result is some(job) { @holds(job) }

  // It moves a job just when enough is pinned, and counts the bytes.
  spec pinned = old @pinned_bytes()

  claim (result is not none) == (pinned > 0 and pinned >= @settings.threshold())
  claim @relocated_bytes() - old @relocated_bytes()
    == if result is some(job) { @payload(job)?.size else 0 } else { 0 }

  if not @is_worth_moving_for(@pinned_bytes()) { return none }
  slot = @payloads.move_oldest()
  @handle_of(slot)
}

// Borrows a job's bytes, or returns none if it has been acknowledged.
pub fn Ring.payload(self, job: Handle) -> [u8]? { @payloads.get(try @slot_of(job)) }

// Returns none if the handle is from another ring.
pub fn Ring.state(self, job: Handle) -> State? {
  claim (result is some(:waiting | :in_progress | :set_aside)) == @holds(job)
  claim if job.ring_id != @ring_id {
    result is none
  } else if job.id < @next_id {
    result is not none
  }

  if @slot_of(job) is some(slot) { return @jobs[slot].stage.state }
  if job.ring_id == @ring_id and job.id < @next_id { :acknowledged } else { none }
}

// When a delayed job may join the line. It's none for any other job.
pub fn Ring.start_time(self, job: Handle) -> MonotonicTime? {
  claim (result is not none) == (@record(job).stage is :scheduled | :passed_over)

  slot = try @slot_of(job)
  if @jobs[slot].stage.is_delayed { @starts.time(slot) } else { none }
}

// How many of the waiting jobs are delayed.
pub fn Ring.delayed_count(self) -> Int {
  claim result == @jobs.count(job => job.stage.is_delayed)

  @size_of(:scheduled) + @size_of(:passed_over)
}

// How many of the jobs that the ring has accepted are in this state.
pub fn Ring.count(self, state: State) -> Int {
  spec held = @jobs.count(job => job.stage != :vacant)

  claim never panics
  claim result
    == if state == :acknowledged {
      @next_id - held
    } else {
      @jobs.count(job => job.stage.state == state)
    }

  match state {
    :waiting => @size_of(:queued) + @size_of(:overdue) + @delayed_count()
    :in_progress => @size_of(:in_progress)
    :acknowledged => @next_id - (@settings.max_jobs - @size_of(:vacant))
    :set_aside => @size_of(:set_aside)
  }
}

// The total size of the jobs that the ring holds.
pub fn Ring.used_bytes(self) -> Int {
  claim result == range_list(0, @jobs.size).sum(slot => @payloads.contents(slot).size)

  @payloads.used
}

// The finished space that lies between the jobs that the ring holds.
pub fn Ring.pinned_bytes(self) -> Int {
  claim 0 <= result <= @settings.capacity - @used_bytes()
  claim if @used_bytes() == 0 { result == 0 }

  @payloads.pinned()
}

// How many bytes have been copied to move jobs, since the ring was made.
pub fn Ring.relocated_bytes(self) -> Int { @payloads.moved_bytes }

// Stores a new job, which is delayed if it has a start time.
inline fn Ring.accept(edit self, payload: [u8], start: MonotonicTime?) -> Handle fails Refusal {
  if payload.size > @settings.max_job_size { fail :too_large }
  slot = @first_in(:vacant) else fail :too_many_jobs
  if payload.size > @payloads.room() {
    // Going by the pinned bytes would be wrong here, since tidying the ring leaves fewer of them.
    unused = @settings.capacity - @used_bytes()
    if payload.size > unused or not @is_worth_moving_for(unused) { fail :no_room }
    @payloads.make_room(payload.size)
  }

  @jobs[slot] = Job { id: @next_id, stage: :vacant, attempts_left: @settings.max_attempts }
  @next_id += 1
  if start is some(time) { @delay(slot, :scheduled, time) } else { @send_to_back(slot, :queued) }
  @payloads.add(slot, payload)
  @handle_of(slot)
}

// The threshold pays for the copying: one trip round the ring leaves at least that much room.
fn Ring.is_worth_moving_for(self, bytes: Int) -> Bool {
  threshold = @settings.relocation_threshold else (@settings.capacity / 8)
  bytes >= max(threshold, 1)
}

// When a job that's rejected may start again, if the ring has a back-off.
fn Ring.backed_off_start(self, slot: Slot) -> MonotonicTime? {
  proved require slot < @jobs.size

  back_off = try @settings.back_off
  job = @jobs[slot]

  // Unlike `job.attempts`, this starts again when the job is revived.
  attempt = Int(@settings.max_attempts) - job.attempts_left
  job.delivered_at + back_off.pause_after(attempt)
}

// No pause can be doubled more than 60 times before it's the longest, however many attempts there
// are.
fn BackOff.pause_after(self, attempt: Int) -> Duration {
  claim result == @pause(attempt)

  var pause = @first_pause, reached = 1
  while reached < attempt and pause < @longest_pause {
    // Once this is the longest, so is every later one.
    invariant pause == @pause(reached)

    pause = min(pause * 2, @longest_pause)
    reached += 1
  }

  pause
}

// Returns the job's slot if the ring still holds the job.
fn Ring.slot_of(self, handle: Handle) -> Slot? {
  job = try @jobs.get(handle.slot)
  is_held = handle.ring_id == @ring_id and job.id == handle.id and job.stage != :vacant
  if is_held { handle.slot } else { none }
}

// Returns the job's slot if the job is still in progress under this delivery.
fn Ring.slot_leased_by(self, delivery: Delivery) -> Slot? {
  slot = try @slot_of(delivery.job)
  is_leased = @jobs[slot].stage == :in_progress and @deadlines.serial(slot) == delivery.serial
  if is_leased { slot } else { none }
}

fn Ring.handle_of(self, slot: Slot) -> Handle {
  proved require slot < @jobs.size

  Handle { ring_id: @ring_id, slot, id: @jobs[slot].id }
}

// The job that's to be delivered next.
fn Ring.first_in_line(self) -> Slot? {
  claim if result is some(slot) { slot < @jobs.size and @is_in_line(@handle_of(slot)) }
  claim every other: Handle {
    if @is_in_line(other) {
      result is some(slot) and (other == @handle_of(slot) or @is_ahead(@handle_of(slot), other))
    }
  }

  @first_in(:overdue) else @queue.first()
}

fn Ring.first_in(self, stage: Stage) -> Slot? { @chains.first(Int(stage)) }

fn Ring.size_of(self, stage: Stage) -> Int { @stage_sizes[Int(stage)] }

// Starts a job's next attempt.
fn Ring.lease(edit self, slot: Slot, now: MonotonicTime) {
  proved require slot < @jobs.size, @jobs[slot].stage is :queued | :overdue
  claim @moves_only(slot, old self) and @deadlines.timer(slot)?.time == now + @settings.timeout
  claim @deadlines.serial(slot) == old @deadlines.added
  claim every other, job in @jobs {
    if other != slot and job.stage == :in_progress {
      @deadlines.serial(Slot(other)) < @deadlines.serial(slot)
    }
  }

  spec before = (old @jobs)[slot]
  claim @jobs[slot] == Job {
    ..before,
    stage: :in_progress,
    attempts: before.attempts + 1,
    attempts_left: u32(before.attempts_left - 1),
    delivered_at: now,
  }

  if @deadlines.added == u64(Int.max_value()) { panic("2^63 jobs have been delivered") }
  if @jobs[slot].stage == :overdue { @chains.remove(slot) } else { @queue.remove(slot) }
  @jobs[slot].reassign(:in_progress, edit @stage_sizes)
  @jobs[slot].attempts += 1
  @jobs[slot].attempts_left -= 1
  @jobs[slot].delivered_at = now
  @deadlines.add(slot, now + @settings.timeout)
}

// Takes back the jobs whose deadlines have come, earliest first.
fn Ring.take_back_timed_out(edit self, now: MonotonicTime) {
  claim @has_timed_out_some(old self, now)
  claim every slot in 0..@jobs.size { not @deadlines.is_due(slot, now) }

  while @deadlines.first_due(now) is some(slot) {
    decreases @size_of(:in_progress)
    invariant @has_timed_out_some(old self, now)

    @take_back(slot, :overdue)
  }
}

// Lets the jobs whose start times have come join the line, earliest first.
fn Ring.release_delayed(edit self, now: MonotonicTime) {
  claim @has_released_some(old self, now)
  claim every slot in 0..@jobs.size { not @starts.is_due(slot, now) }

  while @starts.first_due(now) is some(slot) {
    decreases @size_of(:scheduled) + @size_of(:passed_over)
    invariant @has_released_some(old self, now)

    if @jobs[slot].stage == :passed_over { @put_back(slot) } else { @send_to_back(slot, :queued) }
  }
}

// Returns a job that was passed over to its place.
fn Ring.put_back(edit self, slot: Slot) {
  proved require slot < @jobs.size, @jobs[slot].stage == :passed_over
  claim @moves_only(slot, old self) and @jobs[slot] == Job { ..(old @jobs)[slot], stage: :queued }
  claim @queue.place(slot) == (old @queue).place(slot)

  @starts.remove(slot)
  @jobs[slot].reassign(:queued, edit @stage_sizes)
  @queue.return_to_place(slot)
}

// Ends a delivery that its worker rejected.
fn Ring.retry(edit self, slot: Slot, start: MonotonicTime?) {
  proved require slot < @jobs.size, @jobs[slot].stage == :in_progress
  claim @moves_only(slot, old self) and @has_rejected(@handle_of(slot), old self, start)

  if start is some(time) and @jobs[slot].attempts_left > 0 {
    @delay(slot, :scheduled, time)
  } else {
    @take_back(slot, :queued)
  }
}

// Ends a delivery that failed.
fn Ring.take_back(edit self, slot: Slot, retry_in: Stage) {
  proved require slot < @jobs.size,
    @jobs[slot].stage == :in_progress,
    retry_in is :queued | :overdue

  @send_to_back(slot, if @jobs[slot].attempts_left == 0 { :set_aside } else { retry_in })
}

inline fn Ring.send_to_back(edit self, slot: Slot, stage: Stage) {
  proved require slot < @jobs.size,
    @is_arriving(slot) or @jobs[slot].stage is :scheduled | :in_progress | :set_aside
  proved require @latest_gap?.previous != slot
  proved require stage == :set_aside
    or (stage is :queued | :overdue and @jobs[slot].attempts_left > 0)

  claim @moves_only(slot, old self) and @jobs[slot] == Job { ..(old @jobs)[slot], stage }
  claim every other, job in @jobs {
    if other != slot and job.stage == stage and stage.is_chain { @chains.is_before(other, slot) }
  }

  claim if stage == :queued { @has_the_last_place(slot) }

  leave(@jobs[slot].stage, slot, edit @chains, edit @queue, edit @deadlines, edit @starts)
  @jobs[slot].reassign(stage, edit @stage_sizes)
  if stage == :queued { @queue.push_back(slot) } else { @chains.push_back(Int(stage), slot) }
}

// Keeps a job from being delivered until its start time.
fn Ring.delay(edit self, slot: Slot, stage: Stage, start: MonotonicTime) {
  proved require slot < @jobs.size, @jobs[slot].attempts_left > 0
  proved require if stage == :passed_over {
    @jobs[slot].stage == :queued and @has_a_delay_to_spare()
  } else {
    stage == :scheduled and (@is_arriving(slot) or @jobs[slot].stage == :in_progress)
  }

  claim @moves_only(slot, old self) and @jobs[slot] == Job { ..(old @jobs)[slot], stage }
  claim @starts.timer(slot)?.time == start and @queue.place(slot) == (old @queue).place(slot)
  claim every other, job in @jobs {
    if other != slot and job.stage == :scheduled {
      @starts.serial(Slot(other)) < @starts.serial(slot)
    }
  }

  leave(@jobs[slot].stage, slot, edit @chains, edit @queue, edit @deadlines, edit @starts)
  @jobs[slot].reassign(stage, edit @stage_sizes)
  @starts.add(slot, start)
}

// Takes a slot out of the stage that it's at. The caller puts it in another.
inline fn leave(
  stage: Stage,
  slot: Slot,
  edit chains: Chains,
  edit queue: Queue,
  edit deadlines: Timers,
  edit starts: Timers,
) {
  proved require match stage {
    :queued => queue.has(slot)
    :in_progress => deadlines.has(slot)
    :scheduled | :passed_over => starts.has(slot)
    :vacant | :overdue | :set_aside => chains.chain_of(slot) != no_chain
  }

  claim chains.differs_only_at(old chains, slot)
    and queue.differs_only_at(old queue, slot)
    and deadlines.differs_only_at(old deadlines, slot)
    and starts.differs_only_at(old starts, slot)
  claim deadlines.added == old deadlines.added and starts.added == old starts.added
  claim queue.added == old queue.added and queue.place(slot) == (old queue).place(slot)
  claim chains.chain_of(slot) == if stage.is_chain { no_chain } else { (old chains).chain_of(slot) }
  claim queue.has(slot) == (stage != :queued and (old queue).has(slot))
  claim deadlines.has(slot) == (stage != :in_progress and (old deadlines).has(slot))
  claim starts.has(slot) == (not stage.is_delayed and (old starts).has(slot))

  match stage {
    :queued => queue.remove(slot)
    :in_progress => deadlines.remove(slot)
    :scheduled | :passed_over => starts.remove(slot)
    :vacant | :overdue | :set_aside => chains.remove(slot)
  }
}

// Counts a job as part of another stage. The caller moves its slot there.
fn Job.reassign(edit self, stage: Stage, edit stage_sizes: [Int; stage_count]) {
  proved require every size in stage_sizes { 0 <= size <= max_slots }

  stage_sizes[Int(@stage)] -= 1
  stage_sizes[Int(stage)] += 1
  @stage = stage
}

// The claims above are written in terms of these definitions, which are never compiled.

pub spec fn Ring.id(self) -> Identity { @ring_id }

// How many jobs the ring has accepted.
pub spec fn Ring.accepted(self) -> Int { @next_id }

// How many attempts a job has used, and how many it has left.
pub spec fn Ring.attempts(self, job: Handle) -> (Int, Int) {
  (@record(job).attempts, @record(job).attempts_left)
}

spec fn Settings.threshold(self) -> Int { @relocation_threshold else (@capacity / 8) }

spec fn Ring.accepts(self, size: Int) -> Bool {
  size <= @settings.max_job_size and not @is_full_of_jobs() and @has_room_for(size)
}

spec fn Ring.is_full_of_jobs(self) -> Bool {
  @count(:waiting) + @count(:in_progress) + @count(:set_aside) == @settings.max_jobs
}

// A job may have every unused byte once those reach the threshold, and until then all but the
// pinned ones.
spec fn Ring.has_room_for(self, size: Int) -> Bool {
  unused = @settings.capacity - @used_bytes()
  size <= if unused >= @settings.threshold() { unused } else { unused - @pinned_bytes() }
}

// Whether jobs were moved just if one of this size needed pinned space, and no more bytes than the
// ring held.
spec fn Ring.has_moved_only_for(self, size: Int, before: Ring) -> Bool {
  moved = @relocated_bytes() - before.relocated_bytes()
  needed_pinned_space = size > @settings.capacity - before.used_bytes() - before.pinned_bytes()
  (moved > 0) == needed_pinned_space and moved <= before.used_bytes()
}

// The time of a job's latest delivery plus the pause for that attempt, if there's a back-off.
spec fn Settings.end_of_pause(self, job: Job) -> MonotonicTime? {
  back_off = try @back_off
  job.delivered_at + back_off.pause(@max_attempts - job.attempts_left)
}

spec fn BackOff.pause(self, attempt: Int) -> Duration {
  claim @first_pause <= result <= @longest_pause

  if attempt <= 1 { @first_pause } else { min(@pause(attempt - 1) * 2, @longest_pause) }
}

spec fn Ring.holds(self, job: Handle) -> Bool { @payload(job) is not none }

// A job's stage and attempts. If the ring doesn't hold the job, its stage is `:vacant`.
spec fn Ring.record(self, job: Handle) -> Job {
  if @slot_of(job) is some(slot) { @jobs[slot] } else { Job { id: job.id, stage: :vacant } }
}

spec fn Ring.deadline(self, job: Handle) -> MonotonicTime? {
  @deadlines.timer(try @slot_of(job))?.time
}

// A job's deadline or its start time, whichever it has, unless that's a deadline that never comes.
spec fn Ring.due_time(self, job: Handle) -> MonotonicTime? {
  if @deadline(job) == MonotonicTime.distant_future() { return none }
  @deadline(job) else @start_time(job)
}

// Of two jobs at one stage, or two with places in the queue, the one with the lower rank is nearer
// the front. If they're in progress or delayed, that's only so if they have the same time.
spec fn Ring.rank(self, job: Handle) -> Int {
  match @record(job).stage {
    :vacant => 0
    :in_progress => @deadlines.serial(job.slot)
    :scheduled => @starts.serial(job.slot)
    :queued | :passed_over => @queue.place(job.slot)
    :overdue | :set_aside => @chains.rank(job.slot)
  }
}

// Whether a delivery's job is still in progress under it.
spec fn Ring.is_current(self, delivery: Delivery) -> Bool {
  @record(delivery.job).stage == :in_progress and @rank(delivery.job) == delivery.serial
}

// Whether the ring has given out a delivery's serial number. It may be over by now.
spec fn Ring.has_made(self, delivery: Delivery) -> Bool { delivery.serial < @deadlines.added }

spec fn Stage.has_a_place(self) -> Bool { self is :queued | :passed_over }

spec fn Ring.is_last_in(self, stage: Stage, job: Handle) -> Bool {
  @record(job).stage == stage and every other: Handle {
    its_stage = @record(other).stage
    if other != job and (its_stage == stage or (its_stage.has_a_place() and stage.has_a_place())) {
      @rank(other) < @rank(job)
    }
  }
}

// Whether `later` is set aside, and a loop that's at `job` has yet to reach it.
pub spec fn Ring.is_listed_after(self, later: Handle, job: Handle) -> Bool {
  if @state(later) != :set_aside or @state(job) is none { return false }
  if @state(job) == :set_aside { return @rank(job) < @rank(later) }
  if @latest_gap is some(gap) and gap.job == job and gap.previous is some(previous) {
    @chains.rank(previous) < @rank(later)
  } else {
    true
  }
}

// Whether a job that has left the list is followed by just the jobs that followed it before.
spec fn Ring.has_left_a_gap(self, job: Handle, before: Ring) -> Bool {
  every later: Handle {
    @is_listed_after(later, job) == before.is_listed_after(later, job)
  }
}

// Whether a job's delivery has failed, and it's now set aside, delayed until `start`, or else in
// line. Wherever it went, it was the last to arrive.
spec fn Ring.has_rejected(self, job: Handle, before: Ring, start: MonotonicTime?) -> Bool {
  was = before.record(job)
  @record(job) == was.after_failure(if start is none { :queued } else { :scheduled })
    and @is_last_in(@record(job).stage, job)
    and @start_time(job) == if was.attempts_left > 0 { start } else { none }
}

// Whether a job has its latest attempt again, and was the last to arrive at this stage.
spec fn Ring.has_handed_back(self, job: Handle, before: Ring, stage: Stage) -> Bool {
  was = before.record(job)
  @is_last_in(stage, job)
    and @record(job)
      == Job { ..was, stage, attempts: was.attempts - 1, attempts_left: u32(was.attempts_left + 1) }
}

// Whether a job has the state, bytes, attempts, times and rank that it had before.
spec fn Ring.leaves_alone(self, job: Handle, before: Ring) -> Bool {
  @state(job) == before.state(job)
    and @payload(job) == before.payload(job)
    and @keeps_its_standing(job, before)
}

spec fn Ring.keeps_its_standing(self, job: Handle, before: Ring) -> Bool {
  @record(job) == before.record(job)
    and @deadline(job) == before.deadline(job)
    and @start_time(job) == before.start_time(job)
    and @rank(job) == before.rank(job)
}

// Whether a job has timed out or joined the line if it was due, and is otherwise as it was.
spec fn Ring.has_only_aged(self, job: Handle, before: Ring, now: MonotonicTime) -> Bool {
  if before.is_due(job, now) {
    was = before.record(job)
    if was.stage == :in_progress {
      @record(job) == was.after_failure(:overdue)
    } else {
      @record(job) == Job { ..was, stage: :queued }
        and (was.stage == :scheduled or @rank(job) == before.rank(job))
    }
  } else {
    @keeps_its_standing(job, before)
  }
}

// The order in which jobs that are ready are delivered: those that have already timed out, then
// those that are about to, then those that have places, and then those that are about to take them.
pub spec fn Ring.is_ahead(self, a: Handle, b: Handle) -> Bool {
  match (@record(a).stage, @record(b).stage) {
    (:overdue, :overdue) => @rank(a) < @rank(b)
    (:queued | :passed_over, :queued | :passed_over) => @rank(a) < @rank(b)
    (:in_progress, :in_progress) => @deadlines.is_before(a.slot, b.slot)
    (:scheduled, :scheduled) => @starts.is_before(a.slot, b.slot)
    (:overdue, :in_progress) => true
    (:overdue | :in_progress, :queued | :passed_over | :scheduled) => true
    (:queued | :passed_over, :scheduled) => true
    else => false
  }
}

// Whether the jobs that are waiting are in the order that they were in before.
spec fn Ring.keeps_the_order_of(self, before: Ring) -> Bool {
  every a: Handle {
    every b: Handle {
      if @state(a) == :waiting and @state(b) == :waiting and before.is_ahead(a, b) {
        @is_ahead(a, b)
      }
    }
  }
}

spec fn Ring.is_in_line(self, job: Handle) -> Bool { @record(job).stage is :queued | :overdue }

spec fn Ring.is_due(self, job: Handle, now: MonotonicTime) -> Bool {
  @due_time(job) is some(time) and time <= now
}

spec fn Ring.is_ready(self, job: Handle, now: MonotonicTime) -> Bool {
  @is_in_line(job) or (@is_due(job, now) and @record(job).attempts_left > 0)
}

spec fn Job.after_failure(self, retry_in: Stage) -> Job {
  Job { ..self, stage: if @attempts_left > 0 { retry_in } else { :set_aside } }
}

// The private methods' claims are about slots, and use these. They keep each proof short, which
// matters because a program that imports the package repeats some of them.

// Whether a job that was just pushed or handed back can be delayed within the bound on
// `starts.added`.
spec fn Ring.has_a_delay_to_spare(self) -> Bool {
  @starts.added + @size_of(:in_progress) < @next_id + @deadlines.added
}

// Whether a slot has a job that was just accepted, and that has no stage yet.
spec fn Ring.is_arriving(self, slot: Slot) -> Bool {
  require slot < @jobs.size

  @jobs[slot].stage == :vacant
    and @jobs[slot].id < @next_id
    and @jobs.size - @size_of(:vacant) < @next_id
    and @has_a_delay_to_spare()
    and @queue.added + @size_of(:scheduled) + @size_of(:in_progress) + @size_of(:set_aside)
      < @next_id + @deadlines.added
    and every job in @jobs { job.stage == :vacant or job.id != @jobs[slot].id }
}

spec fn Ring.has_the_last_place(self, slot: Int) -> Bool {
  every other, job in @jobs {
    if other != slot and job.stage.has_a_place() { @queue.place(other) < @queue.place(slot) }
  }
}

spec fn Ring.differs_only_in_stages_from(self, before: Ring) -> Bool {
  @ring_id == before.ring_id
    and @next_id == before.next_id
    and @latest_gap == before.latest_gap
    and @deadlines.added >= before.deadlines.added
    and identical(@settings, before.settings)
    and identical(@payloads, before.payloads)
}

spec fn Ring.keeps_slot(self, slot: Int, before: Ring) -> Bool {
  @jobs.get(slot) == before.jobs.get(slot)
    and @chains.rank(slot) == before.chains.rank(slot)
    and @queue.place(slot) == before.queue.place(slot)
    and @deadlines.timer(slot) == before.deadlines.timer(slot)
    and @starts.timer(slot) == before.starts.timer(slot)
}

spec fn Ring.moves_only(self, slot: Int, before: Ring) -> Bool {
  @differs_only_in_stages_from(before)
    and every other in 0..@jobs.size { other == slot or @keeps_slot(other, before) }
}

// Whether all that has changed is that some jobs that were due have timed out. They've gone behind
// those that already had, and stayed in order.
spec fn Ring.has_timed_out_some(self, before: Ring, now: MonotonicTime) -> Bool {
  @differs_only_in_stages_from(before)
    and every slot, job in @jobs {
      @keeps_slot(slot, before)
        or (before.deadlines.is_due(slot, now) and job == before.jobs[slot].after_failure(:overdue))
    }
    and every a in 0..@jobs.size {
      every b in 0..@jobs.size {
        if before.jobs[b].stage == :in_progress
            and @jobs[b].stage == :overdue
            and (before.jobs[a].stage == :overdue or before.deadlines.is_before(a, b)) {
          @jobs[a].stage == :set_aside or @chains.is_before(a, b)
        }
      }
    }
}

// The same, for delayed jobs that have joined the line.
spec fn Ring.has_released_some(self, before: Ring, now: MonotonicTime) -> Bool {
  @differs_only_in_stages_from(before)
    and every slot, job in @jobs {
      @keeps_slot(slot, before)
        or (before.starts.is_due(slot, now)
          and job == Job { ..before.jobs[slot], stage: :queued }
          and (before.jobs[slot].stage == :scheduled
            or @queue.place(slot) == before.queue.place(slot)))
    }
    and every a in 0..@jobs.size {
      every b in 0..@jobs.size {
        if before.jobs[b].stage == :scheduled
            and @jobs[b].stage == :queued
            and (before.jobs[a].stage.has_a_place() or before.starts.is_before(a, b)) {
          @jobs[a].stage.has_a_place() and @queue.place(a) < @queue.place(b)
        }
      }
    }
}

// The job that's first in line after an expiry was ahead of every other that was ready.
proof fn was_ahead(before: Ring, after: Ring, first: Handle, now: MonotonicTime) {
  require every job: Handle { after.has_only_aged(job, before, now) }
  require after.keeps_the_order_of(before), after.is_in_line(first)
  require every other: Handle {
    if other != first and after.is_in_line(other) { after.is_ahead(first, other) }
  }

  claim every other: Handle {
    if other != first and before.is_ready(other, now) { before.is_ahead(first, other) }
  } by {
    prove before.is_ready(first, now)
    prove after.is_in_line(other)
    one_is_ahead(before, first, other)
    one_is_ahead(after, first, other)
  }
}

proof fn one_is_ahead(ring: Ring, a: Handle, b: Handle) {
  require a != b,
    ring.state(a) is some(:waiting | :in_progress),
    ring.state(b) is some(:waiting | :in_progress)
  claim ring.is_ahead(a, b) != ring.is_ahead(b, a)
}
