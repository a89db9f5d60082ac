// Holds the bands of all a book's plans, and finds which of them leads at each quantity.
part of lichao

type Chart {
  envelope: Envelope<Band>,
  breaks: List<Int>,  // Each quantity after which a band starts or stops, in no order.
}
  claim @envelope.is_complete(Band.rank_at)
  claim every entry in @envelope.entries {
    entry.first == entry.curve.first and entry.last == entry.curve.last
  }

  claim every entry in @envelope.entries {
    @breaks.has(entry.first - 1) and @breaks.has(entry.last)
  }

// Quantities that one band leads at, both included.
type Run { leader: Band, first: Quantity, last: Quantity }

fn Chart.new(first: Int, last: Int) -> Chart fails EmptyRange {
  claim fails == (first > last)
  claim if succeeds {
    result.range() == Span { first, last } and result.envelope.entries.is_empty()
  }

  Chart { envelope: Envelope.new(first, last), breaks: [] }
}

fn Chart.add(edit self, added: Band) {
  claim @range() == (old self).range()
  claim every each: Band { @holds(each) == ((old self).holds(each) or each == added) }

  @envelope.insert_segment(added, added.first, added.last, Band.rank_at) catch _ { never }
  @breaks.extend([added.first - 1, added.last])
  proof bands_are_compatible(@envelope.tree.ledger)
}

fn Chart.add_all(edit self, bands: [Band]) {
  claim @range() == (old self).range()
  claim every each: Band { @holds(each) == ((old self).holds(each) or bands.has(each)) }

  for added in bands { @add(added) }
}

fn Chart.is_in_range(self, quantity: Int) -> Bool { @envelope.tree.ledger.range.has(quantity) }

fn Chart.leader(self, quantity: Int) -> Band? {
  claim if result is some(best) { @leads(best, quantity) } else { not @covers(quantity) }

  @envelope.cheapest(quantity, Band.rank_at)?.curve
}

// Says which band leads at each quantity of a span that has any, in rising order.
fn Chart.runs(self, asked: Span) -> List<Run> {
  claim @is_traced(result, asked.first, asked.last)

  range = @envelope.tree.ledger.range
  (first, last) = (max(asked.first, range.first), min(asked.last, range.last))
  if first > last { return [] }
  var stops = @breaks.filter(stop => first <= stop < last)
  stops.sort()
  var runs = List<Run>(), from = first
  for done, stop in stops {
    invariant first <= from <= last and @is_traced(runs, first, from - 1)
    invariant every passed in stops[..done] { passed < from }

    if stop < from { continue }
    @trace(from, stop, edit runs, proof_only(first))
    from = stop + 1
  }

  @trace(from, last, edit runs, proof_only(first))
  runs
}

// Adds the runs for some quantities that have no break among them. The same straight lines apply
// all along those, so one that leads at two quantities also leads between them. If it has lost the
// lead by the second, this looks again where the two leaders cross. That either ends its run or
// finds another leader, so it takes a few queries for each run, however long that is.
fn Chart.trace(self, first: Int, last: Int, edit runs: List<Run>, start: ProofOnly<Int>) {
  require first <= last
  proved require @range().first <= start <= first and last <= @range().last
  proved require @is_unbroken(first, last) and @is_traced(runs, start, first - 1)
  claim @is_traced(runs, start, last)

  var leader = @leader(first) else return
  var from = first, to = last, later_ends = List<Int>()
  loop {
    invariant first <= from <= to <= last
    invariant @leads(leader, from) and @is_traced(runs, start, from - 1)
    invariant (later_ends.first() else to) == last
    invariant every at, end in later_ends {
      to < end <= last and every later in at + 1..later_ends.size { later_ends[later] < end }
    }

    decreases (last - from, to - from)

    rival = @leader(to) else never
    if rival.rank_at(to) < leader.rank_at(to) {
      turn = leader.last_lead_over(rival, from, to)

      // The turn always comes before `to`. That's proved, but `stet add` doesn't use claims, and
      // without this test it would warn that the loop may not end.
      if not from <= turn < to { never }
      later_ends.push(to)
      to = turn
      continue
    }

    proof leads_between(self, leader, from, to)
    runs.push(Run { leader, first: from, last: to })
    next_end = later_ends.pop() else return
    (from, to) = (to + 1, next_end)
    leader = @leader(from) else never
  }
}
