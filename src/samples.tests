// Terms that several modules' tests start from.
import ./amounts { Amount, Places }
import ./terms { Convertible, Investment, Name, PreferredClass, Protection, Terms }

// Two founders hold 8,000,000 shares, and a fund paid $1 each for 2,000,000. The company now raises
// $1,000,000 at a valuation of $5,000,000, which is $0.50 a share before any protection.
pub fn simple_round(protection: Protection) -> Terms {
  Terms {
    founders: ["Ann", "Bob"],
    common: Map.of_pairs([("Ann", 5_000_000), ("Bob", 3_000_000)]),
    preferred: [
      PreferredClass {
        name: "Series A",
        issue_price: 1,
        protection,
        holders: Map.of_pairs([("Fund", 2_000_000)]),
      },
    ],
    pre_money: 5_000_000,
    investments: [Investment { investor: "Newco", amount: 1_000_000 }],
  }
}

// Ann holds 8,000,000 shares, and a fund paid $0.0149 each for 2,000,000. It has waived 99% of a
// broad-based protection. The company now raises $10,000 at about a cent a share.
pub fn penny_round(price_places: Places) -> Terms {
  Terms {
    founders: ["Ann"],
    common: Map.of_pairs([("Ann", 8_000_000)]),
    preferred: [
      PreferredClass {
        name: "A",
        issue_price: 0.0149,
        protection: :broad_based,
        holders: Map.of_pairs([("Fund", 2_000_000)]),
      },
    ],
    waivers: Map.of_pairs([("A", 99)]),
    pre_money: 101_000,
    investments: [Investment { investor: "New", amount: 10_000 }],
    price_places,
  }
}

// The fund's shares cost $1, and a full ratchet has since taken them to $0.30. The company now
// raises $1,000,000 at $0.30 for each of its 14,666,666 whole shares.
pub fn flat_round() -> Terms {
  Terms {
    founders: ["Ann"],
    common: Map.of_pairs([("Ann", 8_000_000)]),
    preferred: [
      PreferredClass {
        name: "A",
        issue_price: 1,
        conversion_price: 0.3,
        protection: :full_ratchet,
        holders: Map.of_pairs([("Fund", 2_000_000)]),
      },
    ],
    pre_money: 4_399_999.80,
    investments: [Investment { investor: "New", amount: 1_000_000 }],
    price_places: 4,
  }
}

// Ann holds 8,000,000 shares, and a fund paid $1 each for 2,000,000. The company now raises
// $2,000,000, and a note of $800,000 converts at a discount of 20%.
pub fn bridged_round(protection: Protection, pre_money: Amount) -> Terms {
  Terms {
    founders: ["Ann"],
    common: Map.of_pairs([("Ann", 8_000_000)]),
    preferred: [
      PreferredClass {
        name: "A",
        issue_price: 1,
        protection,
        holders: Map.of_pairs([("Fund", 2_000_000)]),
      },
    ],
    pre_money,
    investments: [Investment { investor: "New", amount: 2_000_000 }],
    convertibles: [Convertible { holder: "Lender", amount: 800_000, discount_percent: 20 }],
    price_places: 4,
  }
}

// The same round with no note, where the fund's protection stops at $0.50.
pub fn floored_round(protection: Protection, pre_money: Amount) -> Terms {
  var round = Terms { ..bridged_round(protection, pre_money), convertibles: [] }
  round.preferred[0].floor_price = 0.5
  round
}

// The only founder holds 8,000,000 shares, and Bob 2,000,000. One investor buys 5,000,000 more.
pub fn named_round(founder: Name, investor: Name) -> Terms {
  Terms {
    founders: [founder],
    common: Map.of_pairs([(founder, 8_000_000), ("Bob", 2_000_000)]),
    pre_money: 4_000_000,
    investments: [Investment { investor, amount: 2_000_000 }],
  }
}
