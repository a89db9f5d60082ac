// The terms that a chart's claims are written in, and the lemmas that their proofs use.
part of lichao

spec fn Chart.range(self) -> Span { @envelope.range() }

spec fn Chart.holds(self, held: Band) -> Bool {
  any entry in @envelope.entries { entry.curve == held }
}

spec fn Chart.covers(self, quantity: Int) -> Bool {
  @range().first <= quantity <= @range().last
    and any each: Band { @holds(each) and each.has(quantity) }
}

// The band applies at the quantity, and no other beats it there.
spec fn Chart.leads(self, best: Band, quantity: Int) -> Bool {
  @range().first <= quantity <= @range().last
    and @holds(best)
    and best.has(quantity)
    and every rival: Band {
      not (@holds(rival) and rival.has(quantity) and rival.beats(best, quantity))
    }
}

// Each band applies at all of these quantities, or at none of them.
spec fn Chart.is_unbroken(self, first: Int, last: Int) -> Bool {
  every each: Band {
    if @holds(each) {
      (each.first <= first and last <= each.last) or each.last < first or last < each.first
    }
  }
}

// The runs are in rising order, and name a leader for each quantity from first to last that has
// one.
spec fn Chart.is_traced(self, runs: [Run], first: Int, last: Int) -> Bool {
  (every run in runs {
    first <= run.first <= run.last <= last and every quantity: Int {
      if run.first <= quantity <= run.last { @leads(run.leader, quantity) }
    }
  })
    and (every later in 0..runs.size {
      every earlier in 0..later { runs[earlier].last < runs[later].first }
    })
    and every quantity: Int {
      if first <= quantity <= last and @covers(quantity) {
        any run in runs { run.first <= quantity <= run.last }
      }
    }
}

proof fn leads_between(chart: Chart, best: Band, from: Int, to: Int) {
  require chart.is_unbroken(from, to) and chart.leads(best, from) and chart.leads(best, to)
  claim every quantity: Int {
    if from <= quantity <= to { chart.leads(best, quantity) }
  }

  // A rival that had gained the lead between the two would still have it at the second.
  prove every rival: Band {
    every quantity: Int {
      not (from <= quantity <= to
        and chart.holds(rival)
        and rival.has(quantity)
        and rival.beats(best, quantity))
    }
  } by {
    // That's because both are straight.
    band.lead_moves_one_way(best, rival)
  }
}

proof fn bands_are_compatible(ledger: Ledger<Band>) {
  require every entry in ledger.entries { entry.first >= 0 }
  claim all_are_compatible(ledger, Band.rank_at)

  prove every a: Band {
    every b: Band {
      every span: Span {
        if span.first >= 0 {
          duel.are_compatible(span, x => duel.lead(a.rank_at(x), b.rank_at(x)))
        }
      }
    }
  } by {
    pair_is_compatible(a, b, span)
  }
}

proof fn pair_is_compatible(a: Band, b: Band, span: Span) {
  require span.first >= 0
  claim duel.are_compatible(span, x => duel.lead(a.rank_at(x), b.rank_at(x)))

  band.lead_moves_one_way(a, b)
}

// Wherever a plan is on offer, its cost is that of the cheapest of its bands.
spec fn is_chart_of<Label: Owned>(plans: [Plan<Label>], chart: Chart) -> Bool {
  (every each: Band {
    if chart.holds(each) {
      each.plan < plans.size and each.never_undercuts(plans[each.plan])
    }
  })
    and every number, sold in plans {
      every quantity: Int {
        if sold.is_on_offer(quantity) {
          any each: Band {
            chart.holds(each)
              and each.plan == number
              and each.has(quantity)
              and each.cost(quantity) == sold.cost(quantity)
          }
        }
      }
    }
}

proof fn leader_is_best<Label: Owned>(book: Book<Label>, best: Band, quantity: Int) {
  require book.chart.leads(best, quantity)
  claim book.is_best(best.plan, quantity)
    and best.cost(quantity) == book.plans[best.plan].cost(quantity)
}
