// What the benchmarks say about a list of times, in microseconds.

pub fn summary(take times: List<Int>) -> Text {
  times.sort()
  median = times[times.size / 2]
  "median {median} us, 99% {times[times.size * 99 / 100]} us, worst {times[times.size - 1]} us"
}
