// Three workers share a ring of only 256 bytes, and 200 mails pass through it. One worker loses a
// mail the first time, and another mail can never be sent. Neither holds up the rest.
import jobring { Delivery, Handle, Ring, Settings }
import tasks

const mail_count = 200
const pause = 1ms

// Tasks share the ring through this port. No other task runs during one of its operations.
shared port Outbox = Mails { post, collect, finish, give_up, is_settled, report }

unique type Mails { ring: Ring }

// Returns false if the ring is full for now.
fn Mails.post(edit self, mail: Str) -> Bool {
  _ = @ring.push(mail) catch refusal {
    match refusal {
      :no_room | :too_many_jobs => return false
      :too_large => panic("this demo's mails are all short")
    }
  }

  true
}

// The worker gets a copy of the mail, since the ring may move the original in the meantime.
fn Mails.collect(edit self, now: MonotonicTime) -> (Delivery, Text)? {
  delivery = try @ring.deliver(now)
  (delivery, @text_of(delivery.job))
}

fn Mails.finish(edit self, job: Handle) { _ = @ring.acknowledge(job) }

fn Mails.give_up(edit self, delivery: Delivery) { _ = @ring.reject(delivery) }

fn Mails.is_settled(self) -> Bool {
  @ring.count(:acknowledged) + @ring.count(:set_aside) == mail_count
}

fn Mails.report(self) -> Text {
  var report = "sent {@ring.count(:acknowledged)} mails\n", listed = @ring.first_set_aside()
  while listed is some(job) {
    report.add("set aside: {@text_of(job)}\n")
    listed = @ring.next_set_aside(job)
  }

  report + "copied {@ring.relocated_bytes()} bytes to move stragglers"
}

fn Mails.text_of(self, job: Handle) -> Text {
  payload = @ring.payload(job) else panic("the ring still holds this job")
  payload.utf8_lossy()
}

fn produce() {
  for number in 0..mail_count {
    recipient = match number {
      0 => "unlucky"
      1 => "nobody"
      else => "user{number}"
    }

    while not Outbox.post("mail to {recipient}") {
      if tasks.sleep(pause) is not :woke { return }
    }
  }
}

fn work() {
  while not Outbox.is_settled() and tasks.sleep(pause) is :woke {
    (delivery, mail) = Outbox.collect(Clock.monotonic()) else continue
    if mail == "mail to nobody" {
      Outbox.give_up(delivery)
    } else if mail == "mail to unlucky" and delivery.attempt == 1 {
      Console.print("lost: {mail}")
    } else {
      if delivery.attempt > 1 { Console.print("sent on attempt {delivery.attempt}: {mail}") }
      Outbox.finish(delivery.job)
    }
  }
}

fn main() {
  ring = Ring.new(Settings {
    capacity: 256,
    max_jobs: 32,
    max_job_size: 32,
    timeout: 50ms,
    max_attempts: 3,
  })

  with Outbox = Mails { ring } {
    _ = tasks.all(() => produce(), () => tasks.map_index(3, _ => work()))
    Console.print(Outbox.report())
  }
}
