#!/bin/sh
# Adds the package to a new program, as a user would, and releases that.
#
# A release proves each `proved require` on a package's `pub` functions, for the program's own types
# and closures. That's slow, and can't be done for a cost function that edits something, as this one
# does. So such functions have to stay `internal`.
set -e
package=$PWD
user=$(mktemp -d)
trap 'rm -rf "$user"' EXIT
cd "$user"
stet new . tool empty > /dev/null
stet add "$package" local/lichao > added.txt 2>&1
if grep -E 'calls? of `panic`|may not terminate' added.txt; then exit 1; fi

cat > src/main.stet << 'END'
import local/lichao { Book, Envelope, Line, Lines, Offer, Plan, Tier }

fn main() {
  var lines = Lines<Text>.new(0, 1000), points = Envelope<Int>.new(0, 1000), calls = 0
  lines.insert(Line { slope: 10, intercept: 0, label: "casual" })
  lines.insert_segment(Line { slope: 3, intercept: 0, label: "bulk" }, 50, 200)
  points.insert(90, (point, x) => (x - point).abs())
  points.insert_segment(120, 0, 900, (point, x) => {
    calls += 1
    (x - point).abs()
  })

  nearest = points.cheapest(110, (point, x) => (x - point).abs())
  Console.print("{lines.cheapest(100)?.cost else -1} {nearest?.cost else -1} {calls > 0}")

  var book = Book<Text>.new(0, 1000)
  tiers: List<Tier> = [Tier { first_unit: 1, rate: 10 }, Tier { first_unit: 101, rate: 8 }]
  book.add(Plan { label: "capped", tiers, cap: 5000 })
  book.add(Plan { label: "volume", tiers, charging: :volume, offer: Offer { first: 200 } })
  book.add(Plan { label: "empty", tiers: [] }) catch fault { Console.print("{fault}") }
  Console.print("{book.quote(200)?.cost else -1} {book.break_even_table(0, 1000).size}")
  if book.choose_plan([100, 200]) is some(best) {
    Console.print("{best.label} {best.total} {best.total.to_int() else -1}")
  }

  _ = book.choose_plan([]) catch empty { Console.print("{empty}") }
}
END
stet release > released.txt 2>&1 || { cat released.txt; exit 1; }
test "$(out/main)" = "300 10 true
the plan has no tiers
1600 3
capped 2800 2800
the history has no months"
