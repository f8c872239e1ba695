// What is titrated, with what, and from which burette. The ranges are far wider than any bench's.
import json { Json }
import sql { Row }

// Millilitres, kept as a whole number of hundredths.
pub type Ml = Decimal(2)

// Millilitres with one more place than a reading, so that halfway between two readings is exact.
pub type FineMl = Decimal(3)

// Moles per litre.
pub type Molarity = Decimal(6)

pub type PhUnits = Decimal(3)
pub type Ph = PhUnits where -2 <= it <= 16

pub type Label = Text where 1 <= it.char_count() <= 100
pub type Capacity = Ml where 0.01 <= it <= 1000
pub type SampleVolume = Ml where 0.01 <= it <= 10_000
pub type TitrantMolarity = Molarity where 0.000001 <= it <= 50
pub type Coefficient = Int where 1 <= it <= 20

pub data Setup {
  sample: Label,
  analyte: Label,
  titrant: Label,
  capacity_ml: Capacity,
  sample_ml: SampleVolume,
  titrant_molarity: TitrantMolarity,

  // The balanced equation's coefficients, which are 1 and 2 for H2SO4 titrated with NaOH.
  analyte_moles: Coefficient = 1,
  titrant_moles: Coefficient = 1,

  // The pH that the method titrates to. Without one, the endpoint is at the curve's steepest step.
  endpoint_ph: Ph? = none,
}

pub Setup is Json { is_saved = true }
pub Setup is Row
