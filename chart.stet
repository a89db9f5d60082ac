// Holds the bands of all a book's plans, and finds which of them leads at each quantity.
part of lichao

type Chart { envelope: Envelope<Band> }
  claim @envelope.is_complete(Band.rank_at)
  claim every entry in @envelope.entries {
    entry.first == entry.curve.first and entry.last == entry.curve.last
  }

fn Chart.new(first: Int, last: Int) -> Chart fails EmptyRange {
  claim fails == (first > last)
  claim if succeeds {
    result.range() == Span { first, last } and result.envelope.entries.is_empty()
  }

  Chart { envelope: Envelope.new(first, last) }
}

fn Chart.add(edit self, added: Band) {
  claim @range() == (old self).range()
  claim every each: Band { @holds(each) == ((old self).holds(each) or each == added) }

  @envelope.insert_segment(added, added.first, added.last, Band.rank_at) catch _ { never }
  proof bands_cross_at_most_once(@envelope.tree.ledger)
}

fn Chart.add_all(edit self, bands: [Band]) {
  claim @range() == (old self).range()
  claim every each: Band { @holds(each) == ((old self).holds(each) or bands.has(each)) }

  for done, added in bands {
    invariant @range() == (old self).range()
    invariant every each: Band {
      @holds(each) == ((old self).holds(each) or bands[..done].has(each))
    }

    @add(added)
  }
}

fn Chart.leader(self, quantity: Int) -> Band? {
  claim if result is some(best) { @leads(best, quantity) } else { not @covers(quantity) }

  @envelope.cheapest(quantity, Band.rank_at)?.curve
}
