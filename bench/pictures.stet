// Times the picture pipeline.
//
//     pictures [BLOCKS_IN_FLIGHT [MILLIONS_OF_ALLOCATIONS]]
//
// Standard output has a digest of all the ring's answers, so that two builds can be compared. The
// times go to the log.
import ./pipeline { Pipeline, allocations_per_report, reports_per_million }

fn time_pipeline(depth: Int, millions: Int) {
  var pictures = Pipeline.new(depth), calm = 0s, rush = 0s, reports = 0s
  for period in 1..=millions * reports_per_million {
    is_rush = period % reports_per_million == 0
    start = Clock.monotonic()
    pictures.run(allocations_per_report, is_rush)
    end = Clock.monotonic()
    pictures.read_report()
    if is_rush { rush += end - start } else { calm += end - start }
    reports += Clock.monotonic() - end
  }

  Console.print("{depth} in flight: {pictures.refusals} refusals, digest {pictures.digest}")
  total = calm + rush + reports
  Log.line("{total.ms()} ms: {calm.ms()} calm, {rush.ms()} in rushes, {reports.ms()} in reports")
}

fn main() {
  numbers = Env.args().map(arg => arg.to_int() else panic("the arguments are numbers"))
  depths: List<Int> = if numbers.first() is some(depth) { [depth] } else { [1000, 200_000] }
  for depth in depths { time_pipeline(depth, numbers.get(1) else 50) }
}
