// Jobs that are set aside, and loops over the list of them.
import jobring { Handle, Ring, Settings, State }
import ./helpers { at, drain, one_attempt, small, text_of }

// Pushes jobs to a ring that has none in line, and rejects each.
fn set_aside(edit ring: Ring, count: Size) -> List<Handle> {
  var jobs = List<Handle>()
  for _ in 0..count {
    jobs.push(ring.push("j"))
    expect ring.deliver(at(0)) is some(delivery) and ring.reject(delivery)
  }

  jobs
}

fn whole_list(ring: Ring) -> List<Handle> {
  var jobs = List<Handle>(), listed = ring.first_set_aside()
  while listed is some(job) {
    jobs.push(job)
    listed = ring.next_set_aside(job)
  }

  jobs
}

test "a job that keeps failing is set aside with its bytes, and can be revived" {
  var ring = Ring.new(small)
  job = ring.push("poison")
  for _ in 0..small.max_attempts {
    delivery = try ring.deliver(at(0))
    if each(false, true) { ring.expire(at(10)) } else { expect ring.reject(delivery) }
  }

  expect ring.state(job) == :set_aside and text_of(ring, job) == "poison"
  expect ring.deliver(at(3600)) is none

  expect ring.revive(job)
  expect not ring.revive(job)
  expect drain(edit ring, at(3600)) == [(job, 3)]
  expect drain(edit ring, at(7200)) == [(job, 4)]
  expect ring.deliver(at(10800)) is none
}

test "jobs that are set aside are listed in order, and keep their space until acknowledged" {
  var ring = Ring.new(Settings { ..small, max_attempts: 1 })
  jobs = [ring.push("12345678"), ring.push("abcdefgh")]
  first = try ring.deliver(at(0))
  expect ring.reject(try ring.deliver(at(0)))
  expect ring.reject(first)

  expect ring.first_set_aside() == jobs[1]
  expect ring.next_set_aside(jobs[1]) == jobs[0] and ring.next_set_aside(jobs[0]) is none
  expect ring.push("x") fails :no_room
  expect ring.acknowledge(jobs[1])
  newcomer = ring.push("x")
  _ = ring.push("y")
  expect ring.next_set_aside(newcomer) == jobs[0]
}

test "jobs that are set aside by one expiry are listed in order of their deadlines" {
  var ring = Ring.new(one_attempt)
  (a, b, c) = (ring.push("A"), ring.push("B"), ring.push("C"))
  expect ring.deliver(at(10))?.job == a
  second = try ring.deliver(at(0))
  expect second.job == b and ring.deliver(at(0))?.job == c
  expect ring.extend(second, at(45))

  ring.expire(at(50))
  expect whole_list(ring) == [c, a, b]
}

test "a loop sees each job once, whether it revives, acknowledges or keeps it" {
  var ring = Ring.new(one_attempt), seen = List<Handle>()
  jobs = set_aside(edit ring, 10)

  var listed = ring.first_set_aside()
  while listed is some(job) {
    match seen.size % 3 {
      0 => expect ring.revive(job)
      1 => expect ring.acknowledge(job)
      else => {}
    }

    seen.push(job)
    listed = ring.next_set_aside(job)
  }

  expect seen == jobs
  expect State.all.map(state => ring.count(state)) == [4, 0, 3, 3]
}

test "the latest job to leave keeps its place, and any other leads to the first" {
  var ring = Ring.new(one_attempt)
  [a, b, c, d, e] = set_aside(edit ring, 5) else panic("there are five")
  expect ring.revive(b) and ring.next_set_aside(b) == c
  expect ring.acknowledge(c) and ring.next_set_aside(c) == d
  expect ring.next_set_aside(b) == a
  expect ring.acknowledge(e) and ring.next_set_aside(e) is none
}

test "a job that's set aside later comes after that place, even in the same slot" {
  var ring = Ring.new(one_attempt)
  jobs = set_aside(edit ring, each(1, 2))
  last = try jobs.last()
  expect ring.acknowledge(last)
  newer = set_aside(edit ring, 1)[0]
  expect ring.next_set_aside(last) == newer and ring.next_set_aside(newer) is none
}

test "a revived job that's set aside again has its new place, so a loop that keeps them all ends" {
  var ring = Ring.new(one_attempt)
  [a, b] = set_aside(edit ring, 2) else panic("there are two")
  expect ring.revive(a) and ring.reject(try ring.deliver(at(0)))
  expect ring.first_set_aside() == b and ring.next_set_aside(b) == a
  expect ring.next_set_aside(a) is none
}

test "a revived job answers from its old place while it's in progress, and then from its new one" {
  var ring = Ring.new(one_attempt)
  (a, b, c) = (ring.push("A"), ring.push("B"), ring.push("C"))
  expect drain(edit ring, at(0)) == [(a, 1), (b, 1), (c, 1)]
  ring.expire(at(30))

  expect ring.revive(b) and ring.next_set_aside(b) == c
  expect ring.deliver(at(30))?.job == b and ring.next_set_aside(b) == c
  ring.expire(at(60))
  expect whole_list(ring) == [a, c, b] and ring.next_set_aside(b) is none
}

type FewJobs = Int where 0 <= it < 8

// What happens between one call of `next_set_aside` and the next.
type Step = revive_this | acknowledge_this | revive(FewJobs) | acknowledge(FewJobs) | add_another

test "a loop misses none, even if other jobs leave or join the list in the meantime" (
  rounds: List<List<Step>>,
) {
  var ring = Ring.new(one_attempt), seen = List<Handle>()
  var jobs = set_aside(edit ring, 8), listed = ring.first_set_aside()
  while listed is some(job) {
    expect ring.state(job) == :set_aside and seen.size < rounds.size + jobs.size
    for step in rounds.get(seen.size) else [] {
      match step {
        :revive_this => _ = ring.revive(job)
        :acknowledge_this => _ = ring.acknowledge(job)
        :revive(other) => _ = ring.revive(jobs[other])
        :acknowledge(other) => _ = ring.acknowledge(jobs[other])
        :add_another => if jobs.size < one_attempt.max_jobs {
          while ring.deliver(at(0)) is not none {}  // Workers take the revived jobs.
          jobs.append(set_aside(edit ring, 1))
        }
      }
    }

    seen.push(job)
    listed = ring.next_set_aside(job)
  }

  expect jobs.all(job => seen.has(job) or ring.state(job) != :set_aside)
}
