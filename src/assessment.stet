// Puts the parts together: from each closed series to its volumes and errors, and from those to the
// pipette's verdict.
import ./accuracy { Accuracy, Nominal, Target, TestVolume, Verdict, Volumes }
import ./conversion { Conditions, Loss, Milligrams, ZFactor }
import ./series { Closed }

// An ID needs no quotes in a CSV, where a crash could leave one open and so spoil later lines. Nor
// can a spreadsheet take it for a formula.
pub type PipetteId = Text where is_pipette_id(it)

fn is_pipette_id(text: Str) -> Bool {
  first = text.get(0) else return false
  first is not ('=' | '+' | '-' | '@')
    and not text.chars.any(c => c is ',' | ';' | '"' or c.is_unsafe_to_print())
}

// A pipette is tested at up to five different volumes, one of which is its nominal volume.
pub fn are_test_volumes(volumes: [TestVolume], nominal: Nominal) -> Bool {
  volumes.size <= 5
    and volumes.has(nominal)
    and (volumes.all(volume => accuracy.is_in_range(volume, nominal)))
    and (every i in 0..volumes.size {
      every j in 0..i { volumes[i] != volumes[j] }
    })
}

// What the technician enters before the first weighing.
pub data Setup {
  pipette: PipetteId,
  nominal: Nominal,
  test_volumes: List<TestVolume>,
  conditions: Conditions,
} where are_test_volumes(test_volumes, nominal)

// A fixed check has just the nominal volume, and a variable one has several.
pub type Kind = fixed | variable

pub fn Setup.kind(self) -> Kind {
  if @test_volumes.size == 1 { :fixed } else { :variable }
}

pub fn Setup.target(self, at: Size) -> Target {
  require at < @test_volumes.size

  claim result.volume == @test_volumes[at] and result.nominal == @nominal

  Target { volume: @test_volumes[at], nominal: @nominal }
}

// A blank may lose 1% of the test volume, counting 1 µL as 1 mg, or 0.05 mg if that's more.
pub spec fn is_allowed_loss(loss: Loss, test_volume: TestVolume) -> Bool {
  loss.units * 100 <= test_volume.units or loss <= 0.05
}

pub fn max_loss(test_volume: TestVolume) -> Loss {
  claim every loss: Loss { (loss <= result) == is_allowed_loss(loss, test_volume) }

  max(Milligrams.units(test_volume.units / 100), 0.05)
}

// The results at one test volume. Only `Assessment.of` makes one, from a complete series.
pub type Assessment {
  pub readonly target: Target,
  pub readonly conditions: Conditions,
  pub readonly weighings: Closed,
  pub readonly z: ZFactor,
  pub readonly evaporation: Loss,
  pub readonly volumes: Volumes,
  pub readonly accuracy: Accuracy,
}
  // The corrections are those of this series' own conditions and blanks.
  claim @z == @conditions.z_factor()
  claim conversion.is_mean_loss(@evaporation, @weighings.blanks)

  // No blank over its limit enters a result.
  claim every loss in @weighings.blanks { is_allowed_loss(loss, @target.volume) }

  // Each reading gives one volume, and nothing else does.
  claim @volumes.size == @weighings.readings.size
  claim every i in 0..@volumes.size {
    @volumes[i] == conversion.volume(@weighings.readings[i], @evaporation, @z)
  }

  // Every figure is that of these volumes, and the limits are those of this test volume.
  claim accuracy.is_mean(@accuracy.mean, @volumes)
  claim accuracy.is_systematic_error(@accuracy.systematic, @volumes, @target.volume)
  claim accuracy.is_random_error(@accuracy.random, @volumes)
  claim @accuracy.limits == accuracy.limits_at(@target)
  claim (@accuracy.verdict() == :pass) == accuracy.meets_limits(@volumes, @target)

pub fn Assessment.of(target: Target, conditions: Conditions, weighings: Closed) -> Assessment {
  proved require every loss in weighings.blanks { is_allowed_loss(loss, target.volume) }

  claim result.target == target
    and result.conditions == conditions
    and result.weighings == weighings

  z = conditions.z_factor()
  evaporation = conversion.mean_loss(weighings.blanks)
  volumes: Volumes = weighings.readings.map(reading => conversion.volume(reading, evaporation, z))
  accuracy = Accuracy.of(volumes, target)
  Assessment { target, conditions, weighings, z, evaporation, volumes, accuracy }
}

pub fn Assessment.is_within_limits(self) -> Bool {
  claim result == accuracy.meets_limits(@volumes, @target)

  @accuracy.verdict() == :pass
}

// Each test volume has its own assessment, in the same order.
pub spec fn follows_setup(assessments: [Assessment], setup: Setup) -> Bool {
  assessments.size <= setup.test_volumes.size and every at in 0..assessments.size {
    assessments[at].target == setup.target(at) and assessments[at].conditions == setup.conditions
  }
}

// A whole check of a pipette. Only this has a verdict, so there's none while a series is missing.
pub type Check { pub readonly setup: Setup, pub readonly assessments: List<Assessment> }
  claim @assessments.size == @setup.test_volumes.size and follows_setup(@assessments, @setup)

pub fn Check.of(setup: Setup, assessments: List<Assessment>) -> Check {
  proved require assessments.size == setup.test_volumes.size and follows_setup(assessments, setup)

  claim result.setup == setup and result.assessments == assessments

  Check { setup, assessments }
}

pub fn Check.verdict(self) -> Verdict {
  // A pipette passes just when both errors are within their limits at every test volume.
  claim (result == :pass) == every at in 0..@setup.test_volumes.size {
    accuracy.meets_limits(@assessments[at].volumes, @setup.target(at))
  }

  if @assessments.all(assessment => assessment.is_within_limits()) { :pass } else { :fail }
}

// Raising the loss of one blank, or of several, lowers no volume in the series, and nor their mean.
pub proof fn larger_losses_never_lower_a_volume(less: Assessment, more: Assessment) {
  require less.conditions == more.conditions
  require less.weighings.readings == more.weighings.readings
  require every i in 0..less.weighings.blanks.size {
    less.weighings.blanks[i] <= more.weighings.blanks[i]
  }

  claim less.evaporation <= more.evaporation
  claim every i in 0..less.volumes.size { less.volumes[i] <= more.volumes[i] }
  claim less.accuracy.mean <= more.accuracy.mean

  conversion.larger_losses_never_lower_the_mean(
    less.weighings.blanks, more.weighings.blanks, less.evaporation, more.evaporation,
  )
  prove every i in 0..less.volumes.size { less.volumes[i] <= more.volumes[i] }

  prove less.volumes.sum(volume => volume.units) <= more.volumes.sum(volume => volume.units)
}

// Blanks can't make up for water that wasn't delivered. Whatever they are, a pipette fails if each
// reading at its nominal volume is under 90% of that.
pub proof fn a_pipette_that_delivers_too_little_fails(check: Check, at: Size) {
  require at < check.assessments.size, check.setup.test_volumes[at] == check.setup.nominal
  require every reading in check.assessments[at].weighings.readings {
    reading.units * 10 < check.setup.nominal.units * 9
  }

  claim check.verdict() == :fail

  spec assessment = check.assessments[at]
  spec nominal = check.setup.nominal
  spec blanks = assessment.weighings.blanks
  spec most = nominal.units / 20
  prove blanks.sum(loss => loss.units) <= blanks.size * most
  prove assessment.evaporation.units <= most
  accuracy.a_pipette_that_is_always_off_fails(assessment.volumes, nominal)
}

// One test volume at which nothing comes out fails the pipette, even at 0.1 µL, where a blank may
// lose half as much.
pub proof fn a_pipette_that_delivers_nothing_fails(check: Check, at: Size) {
  require at < check.assessments.size
  require every reading in check.assessments[at].weighings.readings { reading == 0 }

  claim check.verdict() == :fail

  spec assessment = check.assessments[at]
  spec blanks = assessment.weighings.blanks
  spec most = assessment.target.volume.units / 2
  prove blanks.sum(loss => loss.units) <= blanks.size * most
  prove assessment.evaporation.units <= most
  accuracy.a_pipette_that_is_far_off_fails(assessment.volumes, assessment.target)
}
