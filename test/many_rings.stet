// Makes a million rings, as a server with one for each connection would, and checks that none takes
// an earlier ring's handle for its own. If ids had only 32 bits, about a hundred of them would.
import jobring { Handle, Ring, Settings }

const settings = Settings {
  capacity: 8,
  max_jobs: 1,
  max_job_size: 8,
  timeout: 1s,
  max_attempts: 1,
}

fn main() {
  var handles = Set<Handle>()
  for _ in 0..1_000_000 {
    var ring = Ring.new(settings)
    if not handles.add(ring.push("job")) { panic("two rings gave out the same handle") }
  }

  Console.print("{handles.size} rings gave out different handles")
}
