// Sample data that several modules' tests share.
import ./assessment { Assessment, PipetteId, Setup }
import ./conversion { Conditions, Loss, Reading }
import ./series { Series }

// Assesses a 100 µL pipette in a usual lab, where every blank loses the same.
pub fn assess(readings: [Reading], loss: Loss, pipette: PipetteId = "P-17") -> Assessment {
  var series = Series.new(readings.size)
  for at, mass in readings { series.record_reading(at, mass) }
  for at in 0..readings.size - 1 { series.record_blank(at, loss) }

  conditions = Conditions { temperature: 21.5, pressure: 1013, humidity: 50 }
  weighings = series.close() else panic("every slot is filled")
  Assessment.of(Setup { pipette, nominal: 100, conditions }, weighings)
}
