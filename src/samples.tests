// Sample data that several modules' tests share.
import ./accuracy { TestVolume }
import ./assessment { Assessment, Check, PipetteId, Setup }
import ./conversion { Conditions, Loss, Reading }
import ./series { Closed, Series }

// The readings at one test volume, where every blank loses the same.
pub data Sample { volume: TestVolume, readings: List<Reading>, loss: Loss = 0.02 }

fn Sample.weighings(self) -> Closed {
  var series = Series.new(@readings.size)
  for at, mass in @readings { series.record(:reading(at), mass) }
  for at in 0..@readings.size - 1 { series.record(:blank(at), @loss) }
  series.close() else panic("every slot is filled")
}

// Checks a 100 µL pipette in a usual lab.
pub fn assess_each(samples: [Sample], pipette: PipetteId = "P-17") -> Check {
  conditions = Conditions { temperature: 21.5, pressure: 1013, humidity: 50 }
  test_volumes = samples.map(sample => sample.volume)
  setup = Setup { pipette, nominal: 100, test_volumes, conditions }
  assessments = List.filled_by(samples.size, at => {
    Assessment.of(setup.target(at), conditions, samples[at].weighings())
  })

  Check.of(setup, assessments)
}

// Checks it at just its nominal volume.
pub fn assess(readings: [Reading], loss: Loss, pipette: PipetteId = "P-17") -> Check {
  assess_each([Sample { volume: 100, readings, loss }], pipette)
}

pub fn good_at_100() -> Sample { Sample { volume: 100, readings: [99.6, 99.8, 99.7, 99.9] } }

// It's 4% over, which would fail a 10 µL pipette.
pub fn good_at_10() -> Sample { Sample { volume: 10, readings: [10.35, 10.2, 10.5, 10.37] } }

// It's 0.001% over its limit.
pub fn high_at_30() -> Sample {
  Sample { volume: 30, readings: [30.68, 30.7, 30.66, 30.6904] }
}
