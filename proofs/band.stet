// The terms that a band's claims are written in, and the lemmas that their proofs use.
part of band

pub spec fn Band.has(self, quantity: Int) -> Bool { @first <= quantity <= @last }

pub spec fn Band.cost(self, quantity: Int) -> Int { @first_cost + @rate * (quantity - @first) }

pub spec fn Band.beats(self, other: Band, quantity: Int) -> Bool {
  @cost(quantity) < other.cost(quantity)
    or (@cost(quantity) == other.cost(quantity) and @plan < other.plan)
}

pub spec fn Band.never_undercuts<Label: Owned>(self, sold: Plan<Label>) -> Bool {
  every quantity: Int {
    if @has(quantity) {
      sold.is_on_offer(quantity) and sold.cost(quantity) <= @cost(quantity)
    }
  }
}

pub spec fn has_cost(bands: [Band], quantity: Int, cost: Int) -> Bool {
  any each in bands { each.has(quantity) and each.cost(quantity) == cost }
}

// It costs the plan's fee and charges.
spec fn Band.follows<Label: Owned>(self, sold: Plan<Label>) -> Bool {
  every quantity: Int {
    if @has(quantity) {
      sold.is_on_offer(quantity) and @cost(quantity) == sold.fee + sold.charges(quantity)
    }
  }
}

// It costs the plan's fee and charges, raised to the minimum.
spec fn Band.is_uncapped<Label: Owned>(self, sold: Plan<Label>) -> Bool {
  every quantity: Int {
    if @has(quantity) {
      sold.is_on_offer(quantity) and @cost(quantity) == sold.uncapped_cost(quantity)
    }
  }
}

// The gap between two bands' costs only grows, only shrinks, or never changes.
pub proof fn lead_moves_one_way(a: Band, b: Band) {
  claim (every x: Int {
    every y: Int {
      if x < y { a.cost(x) - b.cost(x) < a.cost(y) - b.cost(y) }
    }
  })
    or (every x: Int {
      every y: Int {
        if x < y { a.cost(x) - b.cost(x) > a.cost(y) - b.cost(y) }
      }
    })
    or (every x: Int { a.cost(x) - b.cost(x) == a.cost(0) - b.cost(0) })
}
