// Puts the parts together: from a closed series to its volumes, errors and verdict.
import ./accuracy { Accuracy, Nominal, Target, Verdict, Volumes }
import ./conversion { Conditions, Loss, Milligrams, ZFactor }
import ./series { Closed }

// An ID needs no quotes in a CSV, where a crash could leave one open and so spoil later lines. Nor
// can a spreadsheet take it for a formula.
pub type PipetteId = Text where is_pipette_id(it)

fn is_pipette_id(text: Str) -> Bool {
  first = text.get(0) else return false
  first is not ('=' | '+' | '-' | '@')
    and not text.chars.any(c => c is ',' | ';' | '"' or c.is_unsafe_to_print())
}

// What the technician enters before the first weighing.
pub data Setup { pipette: PipetteId, nominal: Nominal, conditions: Conditions }

// A blank may lose 1% of the nominal volume, counting 1 µL as 1 mg, or 0.05 mg if that's more.
pub spec fn is_allowed_loss(loss: Loss, nominal: Nominal) -> Bool {
  loss.units * 100 <= nominal.units or loss <= 0.05
}

pub fn max_loss(nominal: Nominal) -> Loss {
  claim every loss: Loss { (loss <= result) == is_allowed_loss(loss, nominal) }

  max(Milligrams.units(nominal.units / 100), 0.05)
}

// Only `Assessment.of` makes one, so there's no verdict without a complete series.
pub type Assessment {
  pub readonly setup: Setup,
  pub readonly weighings: Closed,
  pub readonly z: ZFactor,
  pub readonly evaporation: Loss,
  pub readonly volumes: Volumes,
  pub readonly accuracy: Accuracy,
}
  // The corrections are those of this check's own conditions and blanks.
  claim @z == @setup.conditions.z_factor()
  claim conversion.is_mean_loss(@evaporation, @weighings.blanks)

  // No blank over its limit enters a result.
  claim every loss in @weighings.blanks { is_allowed_loss(loss, @setup.nominal) }

  // Each reading gives one volume, and nothing else does.
  claim @volumes.size == @weighings.readings.size
  claim every i in 0..@volumes.size {
    @volumes[i] == conversion.volume(@weighings.readings[i], @evaporation, @z)
  }

  // Every figure is that of these volumes, and the limits are those of this pipette.
  claim accuracy.is_mean(@accuracy.mean, @volumes)
  claim accuracy.is_systematic_error(@accuracy.systematic, @volumes, @setup.nominal)
  claim accuracy.is_random_error(@accuracy.random, @volumes)
  claim @accuracy.limits == accuracy.limits_for(@setup.nominal)
  claim (@accuracy.verdict() == :pass)
    == accuracy.meets_limits(@volumes, Target.full(@setup.nominal))

pub fn Assessment.of(setup: Setup, weighings: Closed) -> Assessment {
  proved require every loss in weighings.blanks { is_allowed_loss(loss, setup.nominal) }

  claim result.setup == setup and result.weighings == weighings

  z = setup.conditions.z_factor()
  evaporation = conversion.mean_loss(weighings.blanks)
  volumes: Volumes = weighings.readings.map(reading => conversion.volume(reading, evaporation, z))
  accuracy = Accuracy.of(volumes, Target.full(setup.nominal))
  Assessment { setup, weighings, z, evaporation, volumes, accuracy }
}

pub fn Assessment.verdict(self) -> Verdict {
  claim (result == :pass) == accuracy.meets_limits(@volumes, Target.full(@setup.nominal))

  @accuracy.verdict()
}

// Raising the loss of one blank, or of several, lowers no volume in the series, and nor their mean.
pub proof fn larger_losses_never_lower_a_volume(less: Assessment, more: Assessment) {
  require less.setup.conditions == more.setup.conditions
  require less.weighings.readings == more.weighings.readings
  require every i in 0..less.weighings.blanks.size {
    less.weighings.blanks[i] <= more.weighings.blanks[i]
  }

  claim less.evaporation <= more.evaporation
  claim every i in 0..less.volumes.size { less.volumes[i] <= more.volumes[i] }
  claim less.accuracy.mean <= more.accuracy.mean

  conversion.larger_losses_never_lower_the_mean(
    less.weighings.blanks, more.weighings.blanks, less.evaporation, more.evaporation,
  )
  prove every i in 0..less.volumes.size { less.volumes[i] <= more.volumes[i] }

  prove less.volumes.sum(volume => volume.units) <= more.volumes.sum(volume => volume.units)
}

// Blanks can't make up for water that wasn't delivered. Whatever they are, a pipette fails if each
// reading is under 90% of its volume, and so one that delivers nothing always does.
pub proof fn a_pipette_that_delivers_too_little_fails(check: Assessment) {
  require every reading in check.weighings.readings {
    reading.units * 10 < check.setup.nominal.units * 9
  }

  claim check.verdict() == :fail

  spec nominal = check.setup.nominal
  spec blanks = check.weighings.blanks
  spec most = nominal.units / 20
  prove blanks.sum(loss => loss.units) <= blanks.size * most
  prove check.evaporation.units <= most
  accuracy.a_pipette_that_is_always_off_fails(check.volumes, nominal)
}
