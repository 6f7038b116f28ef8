// Terms that several modules' tests start from.
import ./amounts { Amount, Places, Price, Shares }
import ./terms { Convertible, Investment, Name, PreferredClass, Protection, Terms }

// Two founders hold 8,000,000 shares, and a fund paid $1 each for 2,000,000. The company now raises
// $1,000,000 at a valuation of $5,000,000, which is $0.50 a share before any protection.
pub fn simple_round(protection: Protection) -> Terms {
  Terms {
    founders: ["Ann", "Bob"],
    common: Map.of_pairs([("Ann", 5_000_000), ("Bob", 3_000_000)]),
    preferred: [
      PreferredClass {
        name: "Series A",
        issue_price: 1,
        protection,
        holders: Map.of_pairs([("Fund", 2_000_000)]),
      },
    ],
    pre_money: 5_000_000,
    investments: [Investment { investor: "Newco", amount: 1_000_000 }],
  }
}

// Ann holds 8,000,000 shares, and a fund paid $1 each for the 2,000,000 of class A. The company now
// raises $2,000,000 from New. The rounds below say how they differ from this one.
pub fn anns_round(protection: Protection, pre_money: Amount) -> Terms {
  Terms {
    founders: ["Ann"],
    common: Map.of_pairs([("Ann", 8_000_000)]),
    preferred: [
      PreferredClass {
        name: "A",
        issue_price: 1,
        protection,
        holders: Map.of_pairs([("Fund", 2_000_000)]),
      },
    ],
    pre_money,
    investments: [Investment { investor: "New", amount: 2_000_000 }],
    price_places: 4,
  }
}

// A second class for that company, which has a full ratchet.
pub fn class_b(shares: Shares, issue_price: Price) -> PreferredClass {
  PreferredClass {
    name: "B",
    issue_price,
    protection: :full_ratchet,
    holders: Map.of_pairs([("Beta", shares)]),
  }
}

// A's shares cost $0.0149, and it has waived 99% of a broad-based protection. The company raises
// $10,000 at about a cent a share.
pub fn penny_round(price_places: Places) -> Terms {
  var round = Terms { ..anns_round(:broad_based, 101_000), price_places }
  round.preferred[0].issue_price = 0.0149
  round.waivers["A"] = 99
  round.investments[0].amount = 10_000
  round
}

// A full ratchet has already taken A to $0.30. The company raises $1,000,000 at $0.30 for each of
// its 14,666,666 whole shares.
pub fn flat_round() -> Terms {
  var round = anns_round(:full_ratchet, 4_399_999.80)
  round.preferred[0].conversion_price = 0.3
  round.investments[0].amount = 1_000_000
  round
}

// A note of $800,000 converts at a discount of 20%.
pub fn bridged_round(protection: Protection, pre_money: Amount) -> Terms {
  note = Convertible { holder: "Lender", amount: 800_000, discount_percent: 20 }
  Terms { ..anns_round(protection, pre_money), convertibles: [note] }
}

// A is narrow-based, and a note of $800,000 is capped at $2,000,000, which is $0.20 a share.
pub fn capped_round(pre_money: Amount) -> Terms {
  note = Convertible { holder: "Lender", amount: 800_000, cap: 2_000_000 }
  Terms { ..anns_round(:narrow_based, pre_money), convertibles: [note] }
}

// A's protection stops at $0.50.
pub fn floored_round(protection: Protection, pre_money: Amount) -> Terms {
  var round = anns_round(protection, pre_money)
  round.preferred[0].floor_price = 0.5
  round
}

// A is at its floor of $0.60, and the company extends B's round at $0.20 for each whole share.
pub fn extended_round() -> Terms {
  var round = Terms { ..anns_round(:full_ratchet, 3_066_666.60), price_places: 2 }
  round.preferred[0].conversion_price = 0.6
  round.preferred[0].floor_price = 0.6
  round.preferred.push(class_b(4_000_000, 0.2))
  round
}

// The only founder holds 8,000,000 shares, and Bob 2,000,000. One investor buys 5,000,000 more.
pub fn named_round(founder: Name, investor: Name) -> Terms {
  Terms {
    founders: [founder],
    common: Map.of_pairs([(founder, 8_000_000), ("Bob", 2_000_000)]),
    pre_money: 4_000_000,
    investments: [Investment { investor, amount: 2_000_000 }],
  }
}
