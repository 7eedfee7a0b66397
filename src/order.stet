// One product that a mill buys, and what the mill pays for a log of a given size.
import ./machine { Taper, whole_taper }
import ./units { Distance, Unit, max_distance, max_number }

// Volumes are counted in trillionths of a cubic metre, which makes a cubic foot exact.
pub const cubic_metre = 1_000_000_000_000
pub type Volume = Int where cubic_metre / 1000 <= it <= 1000 * cubic_metre

pub type Amount = Int where -max_number <= it <= max_number
pub const no_upper_limit = max_distance + 1

// A line of a price list. It covers logs of these ordered lengths whose top diameter is at least
// `from` and less than `under`.
pub data Rule {
  lengths: List<Distance>,
  from: Int,
  under: Int,
  amount: Amount,  // This is for one of the mill's units of volume.
  text: Text = "",
}

pub fn Rule.covers(self, ordered: Int, top: Int) -> Bool {
  // The claims about prices rely on this, so it's stated on its own.
  claim result == (top >= @from and top < @under and any length in @lengths { length == ordered })

  @from <= top < @under and @lengths.any(length => length == ordered)
}

// Which price counts where several lines cover a log.
pub type Overlap = lowest | highest

pub data ButtLimit { max: Distance, taper: Taper }

// The sizes that the mill accepts, and its prices for them.
pub data Terms {
  lengths: List<Distance>,  // These are the ordered lengths, without trim, from short to long.
  min_trim: Distance,
  max_trim: Distance? = none,
  butt: ButtLimit? = none,
  prices: List<Rule>,
  overlap: Overlap = :lowest,
  adjustments: List<Rule> = [],  // These are premiums, and deductions with negative amounts.
  unit: Volume = cubic_metre,
} where lengths.is_sorted()

pub data Order {
  mill: Text,
  species: Text,
  grade: Text,
  terms: Terms,
  preferred: List<Distance> = [],
  length_unit: Unit = :m,
  sample_grades: List<Text> = [],
  by_eye: List<Text> = [],
}

pub fn Order.title(self) -> Text { "{@mill}: {@species}, {@grade}" }

// The mill buys a log that it scales as `ordered`, and pays at least `price` a cubic metre for it.
pub spec fn Terms.pays_at_least(self, ordered: Int, top: Int, price: Int) -> Bool {
  extra = @adjustments.sum(rule => if rule.covers(ordered, top) { rule.amount } else { 0 })
  match @overlap {
    :highest => any rule in @prices {
      rule.covers(ordered, top) and @is_worth(rule.amount + extra, price)
    }
    :lowest => (any rule in @prices { rule.covers(ordered, top) }) and every rule in @prices {
      if rule.covers(ordered, top) { @is_worth(rule.amount + extra, price) }
    }
  }
}

spec fn Terms.is_worth(self, amount: Int, price: Int) -> Bool {
  amount > 0 and price * @unit <= amount * cubic_metre
}

// A log of this real length has a butt within the limit, at the steepest taper that's expected.
pub spec fn Terms.butt_fits(self, length: Int, top: Int) -> Bool {
  if @butt is some(butt) {
    top * whole_taper + length * butt.taper <= butt.max * whole_taper
  } else {
    true
  }
}

// The mill pays at least `price` for a log that's cut to `ordered` with the least trim.
pub spec fn Terms.buys(self, ordered: Int, top: Int, price: Int) -> Bool {
  @butt_fits(ordered + @min_trim, top) and @pays_at_least(ordered, top, price)
}

// Returns the price for a cubic metre, or none if the mill doesn't buy this size, or deductions
// leave nothing to pay for it.
pub fn Terms.quote(self, ordered: Int, top: Int) -> Int? {
  // It's the most that the mill is sure to pay.
  claim every price in 0..=Int.max_value() {
    @pays_at_least(ordered, top, price) == (result is some(most) and price <= most)
  }

  claim if result is some(most) { most >= 0 }

  listed = @prices.filter(rule => rule.covers(ordered, top)).map(rule => rule.amount)
  base = try match @overlap {
    :lowest => listed.min()
    :highest => listed.max()
  }

  amount = base + @adjustments.sum(rule => if rule.covers(ordered, top) { rule.amount } else { 0 })
  if amount <= 0 { return none }
  Int(i128(amount) * cubic_metre / @unit)
}

// Returns the top diameter from which a log of this real length may be too thick at the butt.
pub fn Terms.top_limit(self, length: Int) -> Int {
  require 0 <= length <= 2 * max_distance
  claim every top in 0..no_upper_limit { @butt_fits(length, top) == (top < result) }

  butt = @butt else return no_upper_limit
  butt.max - (length * butt.taper).ceil_div(whole_taper) + 1
}

// Returns the next diameter above `top` at which a line of the price list starts or ends, or
// `limit` if that comes first. Prices are the same all the way from `top` up to there.
pub fn Terms.next_change(self, top: Int, limit: Int) -> Int {
  require top < limit
  claim top < result <= limit
  claim every rule in @prices { rule.is_steady(top, result) }
  claim every rule in @adjustments { rule.is_steady(top, result) }

  next_edge(@adjustments, top, next_edge(@prices, top, limit))
}

pub spec fn Rule.is_steady(self, from: Int, under: Int) -> Bool {
  not (from < @from < under) and not (from < @under < under)
}

pub proof fn same_until_next_change(terms: Terms, ordered: Int, from: Int, top: Int) {
  require from <= top
  require every rule in terms.prices { rule.is_steady(from, top + 1) }
  require every rule in terms.adjustments { rule.is_steady(from, top + 1) }
  claim every price: Int {
    terms.pays_at_least(ordered, top, price) == terms.pays_at_least(ordered, from, price)
  }
}

fn next_edge(rules: [Rule], top: Int, limit: Int) -> Int {
  require top < limit
  claim top < result <= limit
  claim every rule in rules { rule.is_steady(top, result) }

  var next = limit
  for rule in rules {
    if top < rule.from < next { next = rule.from }
    if top < rule.under < next { next = rule.under }
  }

  next
}
