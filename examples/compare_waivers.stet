// Uses the library to show what the founders keep as an investor waives more of a full ratchet.
import down_round { Investment, Portion, PreferredClass, Terms, Unworkable }

fn main() {
  series_a = PreferredClass {
    name: "Series A",
    issue_price: 1,
    protection: :full_ratchet,
    holders: Map.of_pairs([("Fund", 2_000_000)]),
  }

  var round = Terms {
    founders: ["Ann"],
    common: Map.of_pairs([("Ann", 8_000_000)]),
    preferred: [series_a],
    pre_money: 2_000_000,
    investments: [Investment { investor: "Newco", amount: 1_000_000 }],
    price_places: 4,
  }

  for waived in 0..=100 by 25 {
    round.waivers["Series A"] = Portion(waived)
    outcome = down_round.resolve(round) catch Unworkable(_) {
      Console.print("{waived}% waived: unworkable")
      continue
    }

    Console.print("{waived}% waived: Ann keeps {outcome.after.founders_percent}%")
  }
}
