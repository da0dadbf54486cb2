// One filter's surveys at each of some steady inputs, and the worst that they found.
import parallel
import ./filter { Filter }
import ./groundwork { Groundwork, input_changes_no_groundwork }
import ./response { Response }
import ./search { Limits }
import ./span { Span }
import ./survey { Finding, Survey }

pub data Reading { input: Int, survey: Survey }

pub fn at_each(filter: Filter, inputs: Span, limits: Limits) -> List<Reading> {
  require inputs.low <= inputs.high

  // No input is left out, and each is searched as it would be alone.
  claim result.size == inputs.high - inputs.low + 1
  claim every k, reading in result {
    reading.input == inputs.low + k
      and identical(reading.survey, search.alone(filter.at(reading.input), limits))
  }

  // The impulse response can have millions of terms, and it's the same at every input.
  claim Response.of.calls.size <= 1

  groundwork = Groundwork.of(filter.at(0))
  parallel.filled_by(inputs.size(), k => {
    driven = filter.at(inputs.low + k)
    prove if groundwork is some(known) { known.is_of(driven) } by {
      if groundwork is some(known) { input_changes_no_groundwork(known, filter.at(0), driven) }
    }

    Reading { input: inputs.low + k, survey: search.run(driven, groundwork, limits) }
  })
}

// The largest peak of one kind, and whether every search for that kind was complete.
pub data Worst { peak: Int = 0, is_complete: Bool = true }

fn Worst.add(edit self, finding: Finding) {
  @peak = max(@peak, finding.peak())
  @is_complete = @is_complete and finding.is_complete()
}

pub data Summary { rounding: Worst = Worst {}, overflow: Worst = Worst {} }

pub fn Summary.of(readings: [Reading]) -> Summary {
  claim every reading in readings { reading.survey.peak() <= result.peak() }
  claim readings.is_empty() or any reading in readings { reading.survey.peak() == result.peak() }
  claim result.is_complete() == every reading in readings { reading.survey.is_complete() }

  var summary = Summary {}
  for done, reading in readings {
    invariant if done == 0 {
      summary.peak() == 0
    } else {
      any k in 0..done { readings[k].survey.peak() == summary.peak() }
    }

    summary.rounding.add(reading.survey.rounding)
    summary.overflow.add(reading.survey.overflow)
  }

  summary
}

pub fn Summary.peak(self) -> Int { max(@rounding.peak, @overflow.peak) }

pub fn Summary.is_complete(self) -> Bool { @rounding.is_complete and @overflow.is_complete }

// The largest peak comes first, then partial searches, and then the lowest input.
pub fn worst_first(readings: [Reading]) -> List<Reading> {
  readings.sorted_by(
    reading => (-reading.survey.peak(), reading.survey.is_complete(), reading.input)
  )
}
