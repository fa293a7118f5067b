// Ways of using the package that a change to a type or a signature could break.
import jobring { Ring }
import ./helpers { at, usual }

// A port's operations have no default arguments, so another parameter would break such a program.
shared port Queue = Ring { push, deliver, expire, reject }

test "a program that shares a ring's own methods through a port still builds"
    with Queue = Ring.new(usual) {
  job = Queue.push("job")
  expect Queue.reject(try Queue.deliver(at(0)))
  expect Queue.deliver(at(0))?.job == job
  Queue.expire(at(30))
  expect Queue.deliver(at(0))?.attempt == 3
}

// Stet only allows that for a type whose `==` compares all of its fields.
test "a program that uses handles and deliveries as keys still builds" {
  var ring = Ring.new(usual)
  jobs = Set.of([ring.push("job")])
  delivery = try ring.deliver(at(0))
  deliveries = Set.of([delivery])
  expect jobs.has(delivery.job) and deliveries.has(delivery)
  expect not deliveries.has(try ring.deliver(at(30)))
}
