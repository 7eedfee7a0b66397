// Finds the premiums that a cell doesn't carry, so that the report can name them.
import ./grid { DiameterClass, LengthClass, unrounded_price }
import ./order { Rule, Terms, cubic_metre }

// Returns the premiums that some of an enabled cell's tops have, but not all its cheapest ones.
pub fn lost_in_cell(terms: Terms, class: LengthClass, column: DiameterClass) -> List<Rule> {
  partial = terms.adjustments.filter(rule => {
    rule.amount > 0
      and rule.lengths.has(class.ordered)
      and [rule.from, rule.under].any(edge => column.from < edge < column.under)
  })

  // This is only for speed. Pricing every cell's tops again made a list of 4,500 prices 40% slower.
  if partial.is_empty() { return [] }

  cheapest = cheapest_tops(terms, class, column)
  partial.filter(rule => rule.from > cheapest.from or rule.under < cheapest.under)
}

// Returns the range from the thinnest to the thickest of the tops that set an enabled cell's price.
fn cheapest_tops(terms: Terms, class: LengthClass, column: DiameterClass) -> DiameterClass {
  var cheapest = column, lowest = Int.max_value(), from = column.from
  while from < column.under {
    strip = DiameterClass { from, under: terms.next_change(from, column.under) }
    price = unrounded_price(terms, class, strip) else panic("the mill buys all of an enabled cell")
    if price < lowest { (lowest, cheapest.from) = (price, from) }
    if price == lowest { cheapest.under = strip.under }
    from = strip.under
  }

  cheapest
}

// Returns a size's premiums that are small enough to vanish when its price is rounded down by
// `loss`.
pub fn lost_to_rounding(terms: Terms, ordered: Int, top: Int, loss: Int) -> List<Rule> {
  terms.adjustments.filter(rule => {
    rule.amount > 0
      and rule.covers(ordered, top)
      and i128(rule.amount) * cubic_metre / terms.unit <= loss
  })
}
