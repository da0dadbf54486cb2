import ./model
import ./search { tight }
import ./verdict { Verdict }

test "a range's verdict and complete peaks are those of the model at each input" (seed: u64) {
  filter = model.driven_filter(seed, 8)
  inputs = model.inputs_toward_zero(filter, 3)
  readings = at_each(filter, inputs, Limits { ..tight, sweep_states: each(100, 1 << 20) })
  loops = readings.map(reading => model.fates(filter.at(reading.input)).loops)
  summary = Summary.of(readings)
  for tolerance in model.tolerances(loops.join([])) {
    humming = loops.count(at_one => at_one.any(one => one.peak() > tolerance))
    match Verdict.of(readings, tolerance) {
      :quiet => {
        expect humming == 0 and summary.overflow.is_complete
        for reading in readings.filter(one => not one.survey.rounding.is_complete()) {
          region = reading.survey.region else panic("only a region can stand in for a search")
          expect model.greatest_peak(filter.at(reading.input), region.axes[0]) <= tolerance
        }
      }
      :hums(count) => expect count == humming or (count < humming and not summary.is_complete())
      :undecided(_) => expect not summary.is_complete()
    }
  }

  for (worst, overflows) in [(summary.rounding, false), (summary.overflow, true)] {
    of_kind = loops.join([]).filter(one => one.overflows == overflows)
    if worst.is_complete {
      expect worst.peak == (of_kind.map(one => one.peak()).max() else 0)
    }
  }
}
