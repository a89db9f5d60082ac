// The jobs whose work and memory the scripts in test/ count.
import lichao { Lines }
import random
import ./entries { Length, Order, add_line, draw_tangents, point_of_tangent }
import ./sample_plans { book_of, plan }

// test/work.sh measures this, to count all of the work and the memory, and not just the
// comparisons.
fn fill_and_ask(order: Order, length: Length, bits: Int, count: Int) {
  var lines = Lines<Int>.new(0, (1 << bits) - 1)
  for insertion in draw_tangents(order, length, count, 50, seed: 1) {
    add_line(edit lines, insertion.curve, insertion.ends)
    point = point_of_tangent(insertion.curve)
    expect lines.cheapest(point)?.cost == insertion.curve.cost_at(point)
  }
}

expect fill_and_ask(:scattered, :mixed, 20, 100) succeeds

type Work = adding | quoting | tabling | choosing

// test/plans.sh measures this. Each plan is the cheapest around its own point, where its second
// tier starts. The points are spread over the whole range, so wider ranges have longer rows.
fn fill_and_use(work: Work, bits: Int, count: Int) {
  (last, gap) = ((1 << bits) - 1, (1 << bits) / (count + 1))
  var points = List.filled_by(count, at => at + 1), rng = random.new(1)
  rng.shuffle(edit points)
  book = book_of(0, last, points.map(k => plan("", k * k * gap, [(1, -2 * k), (k * gap, -2 * k)])))
  match work {
    :adding => {}
    :quoting => for at, k in points { expect book.quote(k * gap)?.plan == at }
    :tabling => { expect book.break_even_table(0, last).size == count }
    :choosing => {
      // Each plan is straight, so the one for the middle month wins.
      months = List.filled_by(11, month => (count - month) * gap)
      expect book.choose_plan(months)?.plan == points.find(count - 5)
    }
  }
}

expect fill_and_use(each(Work.all), 20, 50) succeeds
