// When a thread makes its calls in a trial. Each call falls at a random time in its own period, or
// routines with equal periods would either always meet or never meet.
import random
import ./design { Design, Span }

pub data Call { routine: Size, due: Duration }

// The calls of one routine that one `calls` line asks for. `made` doesn't count `next`.
data Series { next: Call, period: Span, count: Int, made: Int = 0 }

pub type Schedule { series: Heap<Series> = Heap(), rng: random.Rng }

// A routine whose period is longer than the trial is still called once, so that it's tried.
fn call_count(period: Span, length: Span) -> Int { max(length / period, 1) }

pub fn total_calls(design: Design, length: Span) -> Int {
  design.routines.sum(routine => routine.callers.sum(caller => call_count(caller.period, length)))
}

fn is_sooner(a: Series, b: Series) -> Bool { a.next.due < b.next.due }

// A thread gets the same schedule in every trial, so that two plans can be compared.
pub fn Schedule.new(design: Design, thread: Size, length: Span) -> Schedule {
  var schedule = Schedule { rng: random.new(u64(thread)) }
  for at, routine in design.routines {
    for caller in routine.callers {
      if caller.thread != thread { continue }
      schedule.queue(Series {
        next: Call { routine: at, due: 0s },
        period: min(caller.period, length),
        count: call_count(caller.period, length),
      })
    }
  }

  schedule
}

fn Schedule.queue(edit self, take series: Series) {
  series.next.due = series.period * series.made + 1us * @rng.below(series.period.micros())
  @series.push(series, is_sooner)
}

pub Schedule is Iterator {
  fn next(edit self) -> Call? {
    series = try @series.pop(is_sooner)
    if series.made + 1 < series.count { @queue(Series { ..series, made: series.made + 1 }) }
    series.next
  }
}
