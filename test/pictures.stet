// Runs the picture pipeline at its real sizes, for long enough that most blocks become islands. The
// digests cover every offset and every report. They came from the package's first version, which
// kept its blocks in plain linked lists.
import /bench/pipeline { Pipeline, allocations_per_report, reports_per_million }

const millions = 8
const digests = [(1000, 2_695_118_511_344_402_378), (200_000, -8_643_920_687_775_787_638)]

fn main() {
  for (depth, digest) in digests {
    var pictures = Pipeline.new(depth)
    for period in 1..=millions * reports_per_million {
      pictures.run(allocations_per_report, is_rush: period % reports_per_million == 0)
      pictures.read_report()
    }

    if pictures.digest != digest { panic("an answer has changed with {depth} blocks in flight") }
  }
}
