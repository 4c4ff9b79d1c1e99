// The dog's test of a fold, as it plays out in time: first his runs, and then the count.
import ./fold { Fold }
import ./hill { Ground }
import ./laps { is_walk_within, laps_of }
import ./square { Square }
import ./verdict { Report, inspect }

const steps_a_second = 9.0

// He speeds up if he'd otherwise take longer than this.
const most_running_seconds = 3.5
const counting_seconds = 1.5

// He stops for breath after each run, for as long as this many steps would take.
const rest_steps = 2

pub type Trial {
  pub readonly fold: Fold,
  pub readonly report: Report,
  pub readonly runs: List<List<Square>>,
}
  claim @report == inspect(@fold)
  claim if @report.verdict is :sound(score) {
    score == @report.reach.sum(square => @fold.hill.worth(square))
  }
  // The dog runs the very routes that he reports. If there are none, he stays inside the fold.
  claim match @report.verdict {
    :leaky(leaks) => @runs == leaks.map(leak => leak.route)
    :boggy(route) => @runs == [route]
    :dry(_) | :sound(_) => every run in @runs { is_walk_within(@report.reach, run) }
  }

pub fn Trial.new(take fold: Fold) -> Trial {
  claim identical(result.fold, old fold)

  report = inspect(fold)
  runs: List<List<Square>> = match report.verdict {
    :leaky(leaks) => leaks.map(leak => leak.route)
    :boggy(route) => [route]
    :dry(_) | :sound(_) => laps_of(report.reach)
  }

  Trial { fold, report, runs }
}

fn steps_in(runs: [List<Square>]) -> F64 { F64(runs.sum(run => run.size + rest_steps)) }

fn Trial.running_seconds(self) -> F64 {
  min(steps_in(@runs) / steps_a_second, most_running_seconds)
}

pub fn Trial.seconds(self) -> F64 {
  @running_seconds() + if @report.verdict is :sound(_) { counting_seconds } else { 0.0 }
}

pub fn Trial.is_over(self, seconds: F64) -> Bool { seconds >= @seconds() }

// He has finished running, and found the fold sound. That's when it's earned, and the count begins.
pub fn Trial.has_passed(self, seconds: F64) -> Bool {
  claim if result { @report.score() is not none and @progress(seconds) is none }
  claim if @report.score() is not none and @is_over(seconds) { result }

  @report.verdict is :sound(_) and seconds >= @running_seconds()
}

// The dog is on this run, `share` of the way from its square number `step` to the next.
pub data Progress { run: Int, step: Int, share: F64 }

// This is none once he has finished.
pub fn Trial.progress(self, seconds: F64) -> Progress? {
  // He's always on one of his runs, and never glides on past its last square.
  claim if result is some(now) {
    0 <= now.run < @runs.size
      and 0 <= now.step < @runs[now.run].size
      and (now.step < @runs[now.run].size - 1 or now.share == 0.0)
  }

  if seconds >= @running_seconds() { return none }
  var steps = steps_in(@runs) * seconds / @running_seconds()
  for run, route in @runs {
    if steps < F64(route.size + rest_steps) {
      step = steps.floor().to_int_clamped(0, route.size - 1)
      return Progress {
        run,
        step,
        share: if step == route.size - 1 { 0.0 } else { steps - F64(step) },
      }
    }

    steps -= F64(route.size + rest_steps)
  }

  none
}

// The squares that have been counted so far. No grass is counted until the dog has passed the fold.
pub fn Trial.counted(self, seconds: F64) -> List<Square> {
  claim result.size <= @report.reach.size and result == @report.reach[..result.size]
  claim if @report.score() is none or @progress(seconds) is not none { result.is_empty() }
  claim if @report.score() is not none and @is_over(seconds) { result == @report.reach }
  claim if not @has_passed(seconds) { result.is_empty() }

  if not @has_passed(seconds) { return [] }
  if @is_over(seconds) { return @report.reach }
  share = (seconds - @running_seconds()) / counting_seconds
  @report.reach[..(share * F64(@report.reach.size)).floor().to_int_clamped(0, @report.reach.size)]
}

pub fn Trial.count_of(self, ground: Ground, seconds: F64) -> Int {
  @fold.hill.count_of(ground, @counted(seconds))
}

// The figure that the player sees, which climbs as the grass is counted.
pub fn Trial.tally(self, seconds: F64) -> Int {
  claim match @report.score() {
    some(score) => if @is_over(seconds) { result == score } else { 0 <= result <= score }
    none => result == 0
  }

  // The sum that's written out under it comes to the same.
  claim result
    == 3 * @count_of(:lush, seconds) + 2 * @count_of(:fair, seconds) + @count_of(:thin, seconds)

  @fold.hill.worth_of(@counted(seconds))
}
