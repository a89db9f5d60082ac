test "two lines share out a range, and each gets where it's the cheaper" (
  holder: Line<Bool>,
  challenger: Line<Bool>,
  range: Span,
  anywhere: Int,
) {
  told = Ledger<Line<Bool>>.new(range)
  verdict = judge_lines(told, holder, challenger, told.whole()) else {
    expect holder.slope == challenger.slope and holder.intercept == challenger.intercept
    return
  }

  var offsets: List<u64> = [range.offset_of(anywhere.clamp(range.first, range.last))]
  for side in [verdict.holder, verdict.challenger] {
    if not side.is_empty() { offsets.extend([side.first, side.last]) }
  }

  for offset in offsets {
    x = range.position_at(offset)
    holder_wins = (holder.cost_at(x), holder.slope) < (challenger.cost_at(x), challenger.slope)
    expect verdict.holder.has(offset) == holder_wins
    expect verdict.challenger.has(offset) != holder_wins
  }
}
