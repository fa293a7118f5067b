// A slow, plain version of the ring, which shares none of its code. It keeps every job for good, in
// a list that it searches, and a job's id is its position there.
import jobring { Refusal, Settings, State }

pub data PlainJob {
  payload: List<u8>,
  state: State = :waiting,
  deliveries: Int = 0,
  handed_back: Int = 0,
  failures: Int = 0,
  timed_out: Bool = false,
  deadline: MonotonicTime = MonotonicTime.distant_past(),
  delivered_at: MonotonicTime = MonotonicTime.distant_past(),
  start: MonotonicTime? = none,
  // Whether its latest delivery was handed back, so that it took its place in line right then.
  has_its_place: Bool = false,
  // When it entered its state, by a count of such changes.
  since: Int = 0,
}

pub data PlainRing {
  settings: Settings,
  jobs: List<PlainJob> = [],
  // The id of each byte's job, from the oldest unfinished byte to the newest.
  owners: List<Int> = [],
  // The id of each delivery's job. A delivery's number is its position here.
  delivered: List<Int> = [],
  // The latest job to stop being set aside, and since when it had been.
  last_to_leave: (Int, Int)? = none,
  changes: Int = 0,
  relocated_bytes: Int = 0,
}

pub fn PlainRing.refusal(self, size: Size) -> Refusal? {
  if size > @settings.max_job_size { return :too_large }
  if @jobs.count(job => job.state != :acknowledged) == @settings.max_jobs { return :too_many_jobs }
  may_move = @settings.capacity - @used_bytes() >= @threshold()
  in_the_way = if may_move { @used_bytes() } else { @owners.size }
  if in_the_way + size > @settings.capacity { :no_room } else { none }
}

pub fn PlainRing.push(edit self, payload: [u8], start: MonotonicTime?) {
  while @owners.size + payload.size > @settings.capacity { @move_oldest() }
  id = @jobs.size
  @owners.grow_by(payload.size, id)
  @jobs.push(PlainJob { payload: copy payload, start })
  @enter(id, :waiting)
}

pub fn PlainRing.deliver(edit self, now: MonotonicTime) -> Int? {
  @expire(now)
  in_line = @ids(:waiting).filter(id => @jobs[id].start is none)
  id = try in_line.min_by(id => (not @jobs[id].timed_out, @jobs[id].since))
  @delivered.push(id)
  @jobs[id].deliveries += 1
  @jobs[id].timed_out = false
  @jobs[id].has_its_place = false
  @jobs[id].delivered_at = now
  @jobs[id].deadline = now + @settings.timeout
  @enter(id, :in_progress)
  id
}

pub fn PlainRing.expire(edit self, now: MonotonicTime) {
  for id in @ids(:in_progress).sorted_by(id => @jobs[id].deadline) {
    if now < @jobs[id].deadline or @jobs[id].deadline == MonotonicTime.distant_future() { continue }
    @jobs[id].timed_out = true
    @count_failure(id)
  }

  due = @ids(:waiting).filter(id => @jobs[id].start is some(start) and start <= now)
  for id in due.sorted_by(id => @jobs[id].start else now) {
    @jobs[id].start = none
    if not @jobs[id].has_its_place { @enter(id, :waiting) }
  }
}

pub fn PlainRing.acknowledge(edit self, id: Int) -> Bool {
  if @jobs[id].state == :acknowledged { return false }
  @jobs[id].start = none
  @enter(id, :acknowledged)
  @trim()
  true
}

pub fn PlainRing.reject(edit self, delivery: Int, start: MonotonicTime?) -> Bool {
  id = @job_in_progress(delivery) else return false
  @count_failure(id)
  if @jobs[id].state == :waiting { @jobs[id].start = start else @end_of_pause(@jobs[id]) }
  true
}

pub fn PlainRing.hand_back(edit self, delivery: Int, start: MonotonicTime?) -> Bool {
  id = @job_in_progress(delivery) else return false
  @jobs[id].handed_back += 1
  @jobs[id].has_its_place = true
  @jobs[id].start = start
  @enter(id, :waiting)
  true
}

pub fn PlainRing.extend(edit self, delivery: Int, deadline: MonotonicTime) -> Bool {
  id = @job_in_progress(delivery) else return false
  @jobs[id].deadline = max(@jobs[id].deadline, deadline)
  true
}

pub fn PlainRing.revive(edit self, id: Int) -> Bool {
  if @jobs[id].state != :set_aside { return false }
  @jobs[id].failures = 0
  @jobs[id].timed_out = false
  @enter(id, :waiting)
  true
}

pub fn PlainRing.relocate(edit self) -> Int? {
  if @pinned_bytes() == 0 or @pinned_bytes() < @threshold() { return none }
  id = @owners[0]
  @move_oldest()
  id
}

// The jobs that are in a state, in the order that they entered it.
pub fn PlainRing.ids(self, state: State) -> List<Int> {
  List
    .filled_by(@jobs.size, id => id)
    .filter(id => @jobs[id].state == state)
    .sorted_by(id => @jobs[id].since)
}

// The jobs that come after this one, among those that are set aside, have a later `since` than
// this.
pub fn PlainRing.place_in_list(self, id: Int) -> Int {
  if @jobs[id].state == :set_aside { return @jobs[id].since }
  if @last_to_leave is some((left, since)) and left == id { since } else { 0 }
}

pub fn PlainRing.next_deadline(self) -> MonotonicTime? {
  @jobs
    .filter(job => job.state != :in_progress or job.deadline != MonotonicTime.distant_future())
    .filter_map(job => if job.state == :in_progress { some(job.deadline) } else { job.start })
    .min()
}

pub fn PlainRing.used_bytes(self) -> Int { @owners.count(id => not @is_finished(id)) }

pub fn PlainRing.pinned_bytes(self) -> Int { @owners.count(id => @is_finished(id)) }

// A delivery's job, if that's in progress and hasn't been delivered since.
fn PlainRing.job_in_progress(self, delivery: Int) -> Int? {
  id = @delivered[delivery]
  if @jobs[id].state == :in_progress and not @delivered[delivery + 1..].has(id) { id } else { none }
}

fn PlainRing.end_of_pause(self, job: PlainJob) -> MonotonicTime? {
  back_off = try @settings.back_off
  job.delivered_at
    + min(back_off.first_pause * Int(2).pow(job.failures - 1), back_off.longest_pause)
}

fn PlainRing.is_finished(self, id: Int) -> Bool { @jobs[id].state == :acknowledged }

fn PlainRing.threshold(self) -> Int { @settings.relocation_threshold else (@settings.capacity / 8) }

fn PlainRing.move_oldest(edit self) {
  size = @jobs[@owners[0]].payload.size
  @owners.rotate_left(size)
  @relocated_bytes += size
  @trim()
}

fn PlainRing.trim(edit self) {
  while @owners.first() is some(id) and @is_finished(id) { _ = @owners.remove(0) }
  while @owners.last() is some(id) and @is_finished(id) { _ = @owners.pop() }
}

fn PlainRing.count_failure(edit self, id: Int) {
  @jobs[id].failures += 1
  @enter(id, if @jobs[id].failures < @settings.max_attempts { :waiting } else { :set_aside })
}

fn PlainRing.enter(edit self, id: Int, state: State) {
  if @jobs[id].state == :set_aside { @last_to_leave = (id, @jobs[id].since) }
  @changes += 1
  @jobs[id].state = state
  @jobs[id].since = @changes
}
