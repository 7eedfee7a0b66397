// The sample of past logs, and what a log is worth at a given price.
//
// A log's volume is taken to be its top's area times its ordered length. That's only used to weigh
// one loss against another, and never for a cell's price. Its value is that volume times the price,
// and is worked out as `log.area() * worth(ordered, price)`, so that the search can add up many
// logs' areas first.
import ./names { is_same_name }
import ./order { Order, cubic_metre }
import ./units { Distance, metre, millimetre, one }

// The limit keeps the value of any number of logs within an i128.
pub type Top = Int where 0 <= it <= 10 * metre

// `length` is the log's real length, trim included.
pub data PastLog { length: Distance, top: Top }

// The logs of one species and grade. A blank grade stands for any grade.
pub data Batch { species: Text, grade: Text, logs: List<PastLog> = [] }

pub fn Batch.suits(self, order: Order) -> Bool {
  is_same_name(@species, order.species)
    and (@grade.is_empty() or order.sample_grades.any(grade => is_same_name(grade, @grade)))
}

pub fn logs_for(sample: [Batch], order: Order) -> List<PastLog> {
  var logs = List<PastLog>()
  for batch in sample {
    if batch.suits(order) { logs.extend(batch.logs) }
  }

  logs
}

// A value is a volume in trillionths of a cubic metre, times a price in ten-thousandths.
pub const value_per_cent = cubic_metre * one / 100

const micrometre = millimetre / 1000
const quarter_pi_millionths = 785_398

// Returns the area of the top, in square millimetres.
pub fn PastLog.area(self) -> Int {
  Int(i128(@top) * @top * quarter_pi_millionths / (millimetre * millimetre * 1_000_000))
}

// Returns the volume that the log is valued by at this length, in trillionths of a cubic metre.
pub fn PastLog.volume(self, ordered: Distance) -> i128 { @area() * worth(ordered, 1) }

// Returns the value of each square millimetre of a log's top. The length is taken in whole
// micrometres, since a square millimetre by a micrometre is a trillionth of a cubic metre.
pub fn worth(ordered: Distance, price: Int) -> i128 { i128(ordered / micrometre) * price }
