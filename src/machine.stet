// What the crew's harvester accepts, and the file that describes it.
import ./lines { Line, Mistake }
import ./units { Distance, Step, max_number, metre, one }

pub type ClassCount = Int where 1 <= it <= 100
pub type PriceStep = Int where 1 <= it <= max_number

// How much thicker a log can get towards its butt, in millionths of its length.
pub const whole_taper = 1_000_000
pub type Taper = Int where 0 <= it <= whole_taper

pub data Machine {
  length_classes: ClassCount,
  diameter_classes: ClassCount,
  length_step: Step,
  diameter_step: Step,
  window: Step,  // A log comes out less than this much longer than its cutting length.
  max_length: Distance,
  max_diameter: Distance,
  price_step: PriceStep,
  taper: Taper?,
  crew_trim: Distance?,  // The crew cuts every product with this, unless its mill needs more.
}

const cent = one / 100

pub fn parse(text: Str) -> Machine {
  var length_classes: ClassCount? = none, diameter_classes: ClassCount? = none
  var length_step: Step? = none, diameter_step: Step? = none, window: Step? = none
  var max_length: Step? = none, max_diameter: Step? = none
  var price_step: PriceStep? = none, taper: Taper? = none, crew_trim: Distance? = none
  var settings = lines.split(text)
  for edit line in settings {
    if line.accept("length classes") {
      line.set(edit length_classes, read_class_count(edit line))
    } else if line.accept("diameter classes") {
      line.set(edit diameter_classes, read_class_count(edit line))
    } else if line.accept("length step") {
      line.set(edit length_step, line.read_step())
    } else if line.accept("diameter step") {
      line.set(edit diameter_step, line.read_step())
    } else if line.accept("cutting window") {
      line.set(edit window, line.read_step())
    } else if line.accept("max length") {
      line.set(edit max_length, line.read_step())
    } else if line.accept("max diameter") {
      line.set(edit max_diameter, line.read_step())
    } else if line.accept("price step") {
      line.set(edit price_step, read_price_step(edit line))
    } else if line.accept("taper") {
      line.set(edit taper, read_taper(edit line))
    } else if line.accept("crew trim") {
      line.set(edit crew_trim, line.read_distance())
    } else {
      fail line.mistake("'{line.text}' isn't one of a harvester's settings")
    }

    line.finish()
  }

  Machine {
    length_classes: length_classes else fail missing("length classes 6"),
    diameter_classes: diameter_classes else fail missing("diameter classes 5"),
    length_step: length_step else fail missing("length step 1 cm"),
    diameter_step: diameter_step else fail missing("diameter step 5 mm"),
    window: window else fail missing("cutting window 4 cm"),
    max_length: max_length else fail missing("max length 6.5 m"),
    max_diameter: max_diameter else fail missing("max diameter 65 cm"),
    price_step: price_step else cent,
    taper,
    crew_trim,
  }
}

fn missing(example: Str) -> Mistake {
  Mistake { line: none, message: "a line such as '{example}' is missing" }
}

fn read_class_count(edit line: Line) -> ClassCount {
  number = line.read_number()
  if number % one == 0 and ClassCount.of(number / one) is some(count) { return count }
  fail line.mistake("the number of classes has to be a whole number from 1 to 100")
}

fn read_price_step(edit line: Line) -> PriceStep {
  number = line.read_number()
  PriceStep.of(number) else fail line.mistake("the price step has to be above 0")
}

// Reads "12 mm per m" or "1 in per 8 ft". It rounds up, so that a butt is never underestimated.
fn read_taper(edit line: Line) -> Taper {
  rise = line.read_distance()
  line.read_phrase("per")
  run = if line.accept("m") { metre } else { line.read_step() }
  Taper.of((rise * whole_taper).ceil_div(run))
    else fail line.mistake("a taper can't be more than 1 m per m")
}
