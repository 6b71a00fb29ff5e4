// Reads what the technician types. Each function returns none for an answer that it refuses.
import ./accuracy { Nominal, TestVolume }
import ./assessment { PipetteId }
import ./conversion {
  Celsius, Hectopascals, Humidity, Hundredths, Loss, Microliters, Milligrams, Reading,
}

pub fn pipette(answer: Str) -> PipetteId? { PipetteId.of(answer) }

pub fn nominal(answer: Str) -> Nominal? { Nominal.of(try Microliters.read(answer)) }

pub fn test_volumes(answer: Str, nominal: Nominal) -> List<TestVolume>? {
  claim if result is some(volumes) {
    volumes.size >= 2 and assessment.are_test_volumes(volumes, nominal)
  }

  var volumes = List<TestVolume>()
  for word in answer.split(' ') {
    if not word.is_empty() { volumes.push(try TestVolume.of(try Microliters.read(word))) }
  }

  if volumes.size >= 2 and assessment.are_test_volumes(volumes, nominal) { volumes } else { none }
}

pub fn temperature(answer: Str) -> Celsius? { Celsius.of(try Hundredths.read(answer)) }

pub fn pressure(answer: Str) -> Hectopascals? { Hectopascals.of(try Hundredths.read(answer)) }

pub fn humidity(answer: Str) -> Humidity? { Humidity.of(try Hundredths.read(answer)) }

pub fn reading(answer: Str) -> Reading? { Reading.of(try Milligrams.read(answer)) }

// A blank is typed as the tared balance shows it, so a loss is negative.
pub fn blank(answer: Str, max_loss: Loss) -> Loss? {
  claim every loss: Loss {
    (result == loss) == (Milligrams.read(answer) == -loss and loss <= max_loss)
  }

  shown = try Milligrams.read(answer)
  if -max_loss <= shown <= 0 { -shown } else { none }
}

pub fn is_withdrawal(answer: Str) -> Bool { answer.lower_ascii() is "w" | "withdraw" }

pub fn is_repeat(answer: Str) -> Bool { answer.lower_ascii() is "s" | "same" }
