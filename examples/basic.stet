// Meters and a monitor in one process. In a real system, each message would cross a network.
import tolerances { Coordinator, Source, Sum }

fn main() {
  sum = Sum { name: "load", sources: ["pump", "lamp"], allowance: 100 }
  var coordinator = Coordinator.new([sum], Clock.now())

  var meters = Map<Text, Source>()
  for name in sum.sources {
    meters[name] = Source.new(name, 500, Clock.now())
    coordinator.receive(meters[name].latest_report)
  }

  start = Clock.monotonic()
  for second in 0..600 {
    // The pump is restless, and the lamp never changes.
    if meters["pump"].observe(500 + 40 * (second % 2)) is some(report) {
      coordinator.receive(report)
    }

    for resize in coordinator.tick(start + 1s * second) {
      coordinator.receive(meters[resize.source].receive(resize))
    }
  }

  if coordinator.range("load") is some(range) { Console.print("load: {range.low} to {range.high}") }
  for name, meter in meters { Console.print("{name}: a band of {meter.band().width()}") }

  // A fan joins the sum, and the allowance is lowered.
  coordinator.set_sums([Sum { name: "load", sources: ["pump", "lamp", "fan"], allowance: 90 }])
  meters["fan"] = Source.new("fan", 200, Clock.now())
  coordinator.receive(meters["fan"].latest_report)
  Console.print("waiting for {coordinator.waiting_for("load").join(", ")}")

  for second in 600..602 {
    for resize in coordinator.tick(start + 1s * second) {
      coordinator.receive(meters[resize.source].receive(resize))
      Console.print("{second} s: {resize.source} gets {resize.width}")
    }
  }

  // The lamp may jitter by 5 either way, so it needs a band of 20.
  coordinator.set_floor("lamp", 20)
  for second in 602..604 {
    for resize in coordinator.tick(start + 1s * second) {
      coordinator.receive(meters[resize.source].receive(resize))
      Console.print("{second} s: {resize.source} gets {resize.width}")
    }
  }
}
