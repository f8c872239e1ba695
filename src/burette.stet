// A burette's readings, the rules that they follow, and the volume that they add up to. The scale
// runs downward, so a reading grows as titrant leaves. People number readings from 1.
import json { Json }
import maps
import sql { Row }
import ./setup { Capacity, Ml, Ph }

pub const max_readings = 1000

pub type Level = Ml where 0 <= it <= 1000

// A start or a refill begins a segment, and an addition continues it.
pub type Kind = start | addition | refill
pub Kind is Json
pub Kind is Row

pub data Reading { kind: Kind = :addition, ml: Level, ph: Ph? = none, colour_changed: Bool = false }
pub Reading is Json
pub Reading is Row

// ## The rules

// Why a list of readings can't be a run's. Each number is that of the reading at fault.
pub type Fault =
  | no_start
  | too_many_readings
  | second_start(Int)
  | over_capacity(Int)
  | goes_down(Int)
  | mark_without_addition(Int)
  | second_mark(Int)

pub spec fn are_within(readings: [Reading], capacity: Capacity) -> Bool {
  every i in 0..readings.size { readings[i].ml <= capacity }
}

pub spec fn never_go_down(readings: [Reading]) -> Bool {
  every i in 1..readings.size {
    if readings[i].kind is :addition { readings[i - 1].ml <= readings[i].ml }
  }
}

// There's one start, which comes first, and at most one colour change, which follows an addition.
pub spec fn are_well_formed(readings: [Reading]) -> Bool {
  1 <= readings.size <= max_readings and every i in 0..readings.size {
    (readings[i].kind is :start) == (i == 0)
      and if readings[i].colour_changed {
        readings[i].kind is :addition and every j in 0..i { not readings[j].colour_changed }
      }
  }
}

pub spec fn are_valid(readings: [Reading], capacity: Capacity) -> Bool {
  are_well_formed(readings) and are_within(readings, capacity) and never_go_down(readings)
}

pub fn first_fault(readings: [Reading], capacity: Capacity) -> Fault? {
  claim (result is none) == are_valid(readings, capacity)

  if readings.is_empty() or readings[0].kind is not :start { return :no_start }
  if readings.size > max_readings { return :too_many_readings }

  var is_marked = false
  for at, reading in readings {
    invariant is_marked == any i in 0..at { readings[i].colour_changed }

    number = at + 1
    if reading.kind is :start and at > 0 { return :second_start(number) }
    if reading.ml > capacity { return :over_capacity(number) }
    if reading.kind is :addition and reading.ml < readings[at - 1].ml { return :goes_down(number) }
    if reading.colour_changed {
      if reading.kind is not :addition { return :mark_without_addition(number) }
      if is_marked { return :second_mark(number) }
      is_marked = true
    }
  }

  none
}

// ## Volumes

// The hundredths of a millilitre that the first `count` readings account for: the sum of each one's
// difference from the one before, leaving out the step across a refill.
pub spec fn sum_of_differences(readings: [Reading], count: Int) -> Int {
  if count <= 1 or count > readings.size { return 0 }
  (before, reading) = (readings[count - 2], readings[count - 1])
  difference = if reading.kind is :addition { reading.ml.units - before.ml.units } else { 0 }
  sum_of_differences(readings, count - 1) + difference
}

// The readings from one filling of the burette.
pub data Segment { from_ml: Level, to_ml: Level }
pub Segment is Json

fn Segment.hundredths(self) -> Int { @to_ml.units - @from_ml.units }

// Returns the segments in order, numbered from 1.
pub fn segments(readings: [Reading]) -> Map<Int, Segment> {
  claim maps.sum(result, segment => segment.hundredths())
    == sum_of_differences(readings, readings.size)

  var found = Map<Int, Segment>()
  for at, reading in readings {
    invariant maps.sum(found, segment => segment.hundredths()) == sum_of_differences(readings, at)
    invariant every number, _ in found { number <= found.size }
    invariant at == 0 or found.get(found.size) is some(last) and last.to_ml == readings[at - 1].ml

    if at > 0 and reading.kind is :addition {
      found[found.size].to_ml = reading.ml
    } else {
      found[found.size + 1] = Segment { from_ml: reading.ml, to_ml: reading.ml }
    }
  }

  found
}

pub fn delivered(readings: [Reading]) -> Ml {
  claim result.units == sum_of_differences(readings, readings.size)

  Ml.units(Int(maps.sum(segments(readings), segment => segment.hundredths())))
}

// Returns the volume that had been delivered at each reading.
pub fn running_totals(readings: [Reading]) -> List<Ml> {
  claim result.size == readings.size
  claim every i in 0..readings.size { result[i].units == sum_of_differences(readings, i + 1) }

  var totals = List<Ml>(), total: Ml = 0
  for at, reading in readings {
    if at > 0 and reading.kind is :addition { total += reading.ml - readings[at - 1].ml }
    totals.push(total)
  }

  totals
}
