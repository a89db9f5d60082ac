import ./plan { Charging, Offer, Tier }

// Each band's first and last quantities, and its costs there.
fn outline(sold: Plan<Text>) -> List<(Int, Int, i128, i128)> {
  cut(sold, 0)
    .map(each => (each.first, each.last, each.cost_at(each.first), each.cost_at(each.last)))
}

fn two_tiers(first_rate: Int, second_rate: Int) -> Plan<Text> {
  tiers: List<Tier> = [
    Tier { first_unit: 1, rate: first_rate },
    Tier { first_unit: 21, rate: second_rate },
  ]
  Plan { label: "plan", fee: 100, tiers, offer: Offer { last: 100 } }
}

test "each tier is a band, and the first takes in 0" {
  expect outline(two_tiers(10, 1)) == [(0, 20, 100, 300), (21, 100, 301, 380)]
  expect outline(Plan { ..two_tiers(10, 1), charging: :volume })
    == [(0, 20, 100, 300), (21, 100, 121, 200)]
}

test "units count from 1, wherever the offer starts" {
  expect outline(Plan { ..two_tiers(10, 1), offer: Offer { first: 30, last: 40 } })
    == [(30, 40, 310, 320)]
  expect outline(Plan { ..two_tiers(10, 1), cap: 5, offer: Offer { last: -1 } }).is_empty()
}

test "a minimum cuts a tier that rises or falls through it, and a cap lies over them all" {
  expect outline(Plan { ..two_tiers(10, -10), minimum: 125, cap: 250 }) == [
    (0, 2, 125, 125),
    (3, 20, 130, 300),
    (21, 37, 290, 130),
    (38, 100, 125, 125),
    (0, 100, 250, 250),
  ]
}

test "the earlier plan's band keeps the quantity where two tie" {
  steep = Band { plan: 1, first: 0, last: 100, rate: 10, first_cost: 0 }
  expect steep.last_lead_over(flat_band(2, 0, 100, 600), 0, 100) == 60
  expect steep.last_lead_over(flat_band(0, 0, 100, 600), 0, 100) == 59
  expect steep.last_lead_over(flat_band(each(0, 2), 0, 100, 601), 0, 100) == 60
}
