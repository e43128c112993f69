// Users copy README.md's samples, so each has to be just the code that's checked in samples/.
const readme: Str = embed "../README.md"
const first: Str = embed "../samples/first.stet"
const trimming: Str = embed "../samples/trimming.stet"
const parking: Str = embed "../samples/parking.stet"

test "README.md prints the samples that are checked, and no others" {
  sources = [first, trimming, parking]
  printed = readme.split_text("```stet\n").list()[1..].map(rest => rest.cut_text("```").0)
  expect printed.size == sources.size
  for n, sample in printed {
    // Only a user's project calls the package by the name that it was added under.
    expect sources[n].contains(sample.replace("import pictures/straggler", "import straggler"))
  }
}
