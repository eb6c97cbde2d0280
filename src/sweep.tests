import ./links { by_equipment, by_mixing }
import ./network { Gate }
import ./reach { Arrival }

fn visit(lot: u32, opens: Int, closes: Int) -> Gate {
  Gate { source: lot, target: 5, cause: by_equipment, opens, closes }
}

// Lots 0 to 3 visit the campaign 5, and lot 4 is mixed from lot 0.
fn oven() -> Network {
  Network {
    node_count: 6,
    material: [Arrival { source: 0, target: 4, cause: by_mixing }],
    visits: [visit(0, 0, 100), visit(1, 10, 20), visit(2, 30, 50), visit(3, 50, 70)],
  }
}

test "bits only go through the gates that are open" {
  expect earliest_entries(oven(), [3]).map(entry => entry.time)
    == [50, after_all, 50, before_all, 50, 50]
}
