// The customs of the market: who wants each thing next, and what they give for it.
import ./cast { Trade }
import ./things { Kind }

// The taker pays as much of the `price` as they can, in coins, and needs at least one if the deal
// `needs_cash`. They keep the thing for at least `rest` beats before they pass it on.
pub table Deal | price: Size | needs_cash: Bool | rest: Int {
  harvest      | 1           | false            | 2
  restock      | 1           | false            | 2
  crockery     | 1           | false            | 2
  serve        | 2           | true             | 7
  wash         | 0           | false            | 2
  bouquet      | 1           | true             | 9
  gift         | 0           | false            | 12
  offering     | 0           | false            | 2
  pour         | 1           | true             | 9
  empties      | 0           | false            | 8
}

// The deal that a thing is due for, once it has changed hands so many times. Coins and rumors have
// none, and nor has a garnish that's reached a cook. They go along with other deals.
pub fn next_deal(kind: Kind, handovers: Size) -> Deal? {
  match kind {
    :lime | :chili | :basil => [Deal.harvest, Deal.restock].get(handovers)
    :flower => [Deal.bouquet, Deal.gift, Deal.offering].get(handovers)
    :bowl => [Deal.crockery, Deal.serve, Deal.wash][handovers % 3]
    :drink => [Deal.pour, Deal.empties][handovers % 2]
    :coin | :rumor => none
  }
}

pub table wants(deal: Deal, taker: Trade) -> Bool {
  :harvest              | :grocer           => true
  :restock or :crockery | :cook             => true
  :serve                | :cook or :washer  => false
  :serve                | _                 => true
  :wash                 | :washer           => true
  :bouquet or :gift     | :florist or :monk => false
  :bouquet or :gift     | _                 => true
  :offering             | :monk or :shopper => true
  :pour                 | :brewer or :monk  => false
  :pour                 | _                 => true
  :empties              | :brewer           => true
  _                     | _                 => false
}
