// The strip needs times that never go back, and a log doesn't promise that. A server that restarts
// after a blackout can think it's the year 2000 for an hour.
import ./message { Seconds }

// Believes as many of the times as it can, and gives each of the others the last believed before
// it.
pub fn steady(times: [Seconds]) -> List<Seconds> {
  claim result.size == times.size
  claim every i in 1..result.size { result[i - 1] <= result[i] }

  believed = longest_rising_run(times)
  var now = times[believed.find(true) else return List.filled(times.size, 0)]
  var steadied = List<Seconds>()
  for i, at in times {
    if believed[i] { now = max(now, at) }
    steadied.push(now)
  }

  steadied
}

// Marks a longest subsequence that never falls, by patience sorting.
fn longest_rising_run(times: [Seconds]) -> List<Bool> {
  var ends = List<Int>(), before = List<Int?>()
  for i, at in times {
    length = ends.partition_point(end => times[end] <= at)
    before.push(ends.get(length - 1))
    if length == ends.size { ends.push(i) } else { ends[length] = i }
  }

  var is_in_run = List.filled(times.size, false), next: Int? = ends.last()
  while next is some(i) {
    is_in_run[i] = true
    next = before[i]
  }

  is_in_run
}

expect steady([]) == [] and steady([5, 5, 9]) == [5, 5, 9]
expect steady([50, 60, 1, 70, 80]) == [50, 60, 60, 70, 80]
expect steady([9000, 50, 60, 9000, 70, 80]) == [50, 50, 60, 60, 70, 80]
