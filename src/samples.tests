// Terms that several modules' tests start from.
import ./terms { Investment, PreferredClass, Protection, Terms }

// Two founders hold 8,000,000 shares, and a fund paid $1 each for 2,000,000. The company now raises
// $1,000,000 at a valuation of $5,000,000, which is $0.50 a share before any protection.
pub fn simple_round(protection: Protection) -> Terms {
  Terms {
    founders: ["Ann", "Bob"],
    common: Map.of_pairs([("Ann", 5_000_000), ("Bob", 3_000_000)]),
    preferred: [
      PreferredClass {
        name: "Series A",
        issue_price: 1,
        protection,
        holders: Map.of_pairs([("Fund", 2_000_000)]),
      },
    ],
    pre_money: 5_000_000,
    investments: [Investment { investor: "Newco", amount: 1_000_000 }],
  }
}
