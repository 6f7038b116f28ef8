import ./samples { simple_round }
import ./terms { Terms }

test "the report of a full ratchet" {
  expect text(down_round.resolve(simple_round(:full_ratchet))) == """
    Share price: $0.375
    Pre-money valuation after rounding: $4,999,999.88
    Founders: 80.0000% before, 50.0000% after

    Investor     Shares         Paid
    Newco     2,666,666  $999,999.75

    Conversion price  Before   After  Extra shares
    Series A           $1.00  $0.375     3,333,333

    Owner                  Before                 After
    Ann                 5,000,000  50.0000%   5,000,000  31.2500%
    Bob                 3,000,000  30.0000%   3,000,000  18.7500%
    Fund                2,000,000  20.0000%   5,333,333  33.3333%
    Newco                                     2,666,666  16.6667%
    Granted options             0   0.0000%           0   0.0000%
    Available options           0   0.0000%           0   0.0000%
    Total              10,000,000            15,999,999

    Cost to the founders   Points        Value  Price if waived
    Series A              16.6667  $999,999.81            $0.50

    """
}

test "a company with no preferred class has no tables about them" {
  shown = text(down_round.resolve(Terms { ..simple_round(:unprotected), preferred: [] }))
  expect not shown.contains("Conversion") and not shown.contains("Cost")
}

test "a name can't send control characters to the terminal" {
  var round = simple_round(:unprotected)
  round.investments[0].investor = "New\u{1b}[2Jco"
  expect not text(down_round.resolve(round)).contains("\u{1b}")
}

expect dollars(-1_234.5) == "-$1,234.50"
expect [price(1_000), price(0.5), price(0.00000001)] == ["$1,000.00", "$0.50", "$0.00000001"]
