// These tests run the real main on a simulated machine.
import server/scenarios { CommandResult, run_command, start_command }
import ./samples {
  anns_round, bridged_round, extended_round, floored_round, penny_round, simple_round,
}

fn ratchet_json() -> Text { json.encode(simple_round(:full_ratchet)) }

fn with_tool(scene: fn()) {
  scenarios.run(main, autostart: false, files: [("round.json", ratchet_json())], scene)
}

fn refusal(exit_code: u8, message: Str) -> CommandResult {
  CommandResult { exit_code, stderr: "downround: {message}\n" }
}

fn look_alike(first: Str, second: Str) -> Text {
  "\"{first}\" and \"{second}\" look like one holder, so spell them alike, or tell them apart by a "
    + "letter or a digit"
}

test "the terms come from a file or from standard input" with scenarios {
  with_tool(() => {
    from_file = run_command("--json round.json")
    expect json.decode_strict<down_round.Outcome>(from_file.stdout)
      == down_round.resolve(simple_round(:full_ratchet))
    expect run_command("--json", input: ratchet_json())
      == CommandResult { stdout: from_file.stdout }
  })
}

test "the help goes to standard output" with scenarios {
  help = """
    usage: downround [options] [FILE]
    Prices a funding round from its terms in JSON, which come from FILE or standard input.
      --json  print the outcome as JSON
      -h, --help

    """
  option = each("-h", "--help")
  with_tool(() => { expect run_command(option) == CommandResult { stdout: help } })
}

// Reading it back wouldn't notice a field that was renamed.
test "the JSON keeps its names and its decimal places" {
  round = Terms {
    ..simple_round(:full_ratchet),
    founders: ["Ann"],
    common: Map.of_pairs([("Ann", 8_000_000)]),
  }

  options = `{"owner":"granted_options","shares":0,"percent":0.0000},`
    + `{"owner":"available_options","shares":0,"percent":0.0000}`
  cost = `{"percentage_points":16.6667,"dollars":999999.81,"price_if_waived":0.50000000}`
  expect json.encode(down_round.resolve(round))
    == `{"price":0.37500000,"effective_pre_money":4999999.88,"conversions":[{"class":"Series A",`
      + `"old_price":1.00000000,"new_price":0.37500000,"extra_shares":3333333,"floored":false}],`
      + `"purchases":[{"investor":"Newco","shares":2666666,"paid":999999.75,"exempt":false}],`
      + `"convertibles":[],`
      + `"before":{"stakes":[{"owner":{"holder":"Ann"},"shares":8000000,"percent":80.0000},`
      + `{"owner":{"holder":"Fund"},"shares":2000000,"percent":20.0000},`
      + options
      + `],"total":10000000,"founders_percent":80.0000},`
      + `"after":{"stakes":[{"owner":{"holder":"Ann"},"shares":8000000,"percent":50.0000},`
      + `{"owner":{"holder":"Fund"},"shares":5333333,"percent":33.3333},`
      + `{"owner":{"holder":"Newco"},"shares":2666666,"percent":16.6667},`
      + options
      + `],"total":15999999,"founders_percent":50.0000},"costs":[{"class":"Series A","cost":`
      + cost
      + `}],"combined_cost":`
      + cost
      + `}`
}

test "every other refusal exits with 2, and says what to mend" with scenarios {
  (good, bad, message) = each(
    (`["Ann","Bob"]`, "[]", "no founder is named"),
    (
      `[{"investor":"Newco","amount":1000000.00,"exempt":false}]`,
      "[]",
      "no investment is proposed",
    ),
    (
      `"waivers":{}`,
      `"waivers":{"B":1}`,
      `there's a waiver for "B", which isn't a preferred class`,
    ),
    ("Fund", "BOB", look_alike("Bob", "BOB")),
    ("Newco", "B. O’B", look_alike("Bob", "B. O’B")),
    ("1000000.00", "0.37", `the investment by "Newco" buys no whole share at $0.37500000`),
    (
      "3000000",
      "9223372036854775807",
      "a share count, a price or a sum of money is too large to report",
    ),
  )
  with_tool(() => {
    expect run_command("", input: ratchet_json().replace(good, bad)) == refusal(2, message)
  })
}

test "too few places exit with 2, and say how many are needed" with scenarios {
  with_tool(() => {
    expect run_command("", input: json.encode(penny_round(2)))
      == refusal(2, `the conversion price of "A" needs 4 places, so raise price_places`)
  })
}

test "two classes of one name exit with 2" with scenarios {
  var round = extended_round()
  round.preferred[1].name = "A"
  with_tool(() => {
    expect run_command("", input: json.encode(round)) == refusal(2, `two classes are named "A"`)
  })
}

test "a price that needs one place says so in the singular" with scenarios {
  var round = Terms { ..extended_round(), price_places: 0 }
  round.preferred[0].floor_price = 0.59
  round.waivers["A"] = 60
  with_tool(() => {
    expect run_command("", input: json.encode(round))
      == refusal(2, `the conversion price of "A" needs 1 place, so raise price_places`)
  })
}

test "a company without a whole share exits with 2" with scenarios {
  var round = Terms { ..anns_round(:full_ratchet, 4_000_000), common: Map() }
  round.preferred[0].holders = Map.of_pairs([("Ann", 1)])
  round.preferred[0].conversion_price = 2
  with_tool(() => {
    expect run_command("", input: json.encode(round))
      == refusal(2, "nobody holds a whole share before the round")
  })
}

test "unworkable terms exit with 1, and say why" with scenarios {
  round = Terms { ..simple_round(:full_ratchet), pre_money: 1_500_000 }
  with_tool(() => {
    expect run_command("", input: json.encode(round)) == refusal(
      1,
      "unworkable: no positive share price works: however low it goes, the earlier shares and their "
        + "protections take $2000000.00 and the pool takes $0.00, which leaves nothing of the "
        + "pre-money valuation of $1500000.00",
    )
  })
}

test "the reason for unworkable terms keeps the cents that decide it" with scenarios {
  // These shares cost $2,000,000.3969.
  var round = Terms { ..simple_round(:full_ratchet), pre_money: 2_000_000.25 }
  round.preferred[0].issue_price = 1.2347
  round.preferred[0].holders["Fund"] = 1_619_827
  with_tool(() => {
    expect run_command("", input: json.encode(round)).stderr.contains("take $2000000.40 and")
  })
}

test "the JSON of a convertible keeps its names and its decimal places" {
  outcome = json.encode(down_round.resolve(bridged_round(:full_ratchet, 7_500_000)))
  expect outcome.contains(
    `"convertibles":[{"holder":"Lender","balance":800000.00,"price":0.40000000,`
      + `"shares":2000000,"exempt":false,"capped":false}]`
  )
}

test "an outcome that was written before there were convertibles can still be read" {
  outcome = down_round.resolve(simple_round(:full_ratchet))
  written = json.encode(outcome).replace(`"convertibles":[],`, "")
  expect json.decode_strict<down_round.Outcome>(written) == outcome
}

test "the reason for unworkable terms says that it counts the convertibles" with scenarios {
  with_tool(() => {
    expect run_command("", input: json.encode(bridged_round(:full_ratchet, 3_500_000))) == refusal(
      1,
      "unworkable: no positive share price works: however low it goes, the earlier shares, their "
        + "protections and the convertibles take $3500000.00 and the pool takes $0.00, which leaves "
        + "nothing of the pre-money valuation of $3500000.00",
    )
  })
}

test "a convertible whose price rounds down to 0 exits with 2" with scenarios {
  round = Terms { ..bridged_round(:full_ratchet, 3_580_000), price_places: 2 }
  with_tool(() => {
    expect run_command("", input: json.encode(round)) == refusal(
      2,
      `the price of the convertible held by "Lender" rounds down to 0 when price_places is 2`,
    )
  })
}

test "any other bad convertible exits with 2, and says what to mend" with scenarios {
  (good, bad, message) = each(
    ("800000.00", "1", `the convertible held by "Lender" buys no whole share at $1.59990000`),
    ("20.0000", "100", `"convertibles[0].discount_percent": must be at least 0 and less than 100`),
    (`"Lender"`, `"Lender","interest":{"percent":8}`, `"convertibles[0].interest.days": is needed`),
    ("Lender", "fund", look_alike("Fund", "fund")),
  )
  input = json.encode(bridged_round(:broad_based, 20_000_000)).replace(good, bad)
  with_tool(() => { expect run_command("", input: input) == refusal(2, message) })
}

test "the JSON says that a class is floored" with scenarios {
  input = json.encode(floored_round(:full_ratchet, 4_000_000))
  with_tool(() => {
    expect run_command("--json", input: input).stdout.contains(`"floored": true`)
  })
}

test "an outcome that was written before there were floors can still be read" {
  outcome = down_round.resolve(simple_round(:full_ratchet))
  written = json.encode(outcome).replace(`,"floored":false`, "")
  expect json.decode_strict<down_round.Outcome>(written) == outcome
}

test "a floor that isn't positive exits with 2" with scenarios {
  input =
    json.encode(floored_round(:full_ratchet, 4_000_000)).replace("0.50000000", each("0", "-1"))
  with_tool(() => {
    expect run_command("", input: input)
      == refusal(2, `"preferred[0].floor_price": must be more than 0`)
  })
}

test "terms that are unworkable even with a floor exit with 1" with scenarios {
  var round = bridged_round(:full_ratchet, 1_000_000)
  round.preferred[0].floor_price = 0.5
  with_tool(() => {
    answer = run_command("", input: json.encode(round))
    expect answer.exit_code == 1
    expect answer.stderr.contains("take $1000000.00 and the pool takes $0.00,")
  })
}

test "bad input exits with 2, and says where" with scenarios {
  sound = simple_round(:full_ratchet)
  with_tool(() => {
    expect run_command("x") == refusal(2, `"x": no such file or folder`)
    expect run_command("", input: ratchet_json().replace("3000000", "-1"))
      == refusal(2, `"common.Bob": must be at least 0`)
    expect run_command("", input: json.encode(Terms { ..sound, founders: ["Cy"] }))
      == refusal(2, `the founder "Cy" holds no shares`)
    expect run_command("", input: json.encode(Terms { ..sound, price_places: 0 }))
      == refusal(2, "the share price rounds down to 0, so raise price_places")
    expect run_command("", input: json.encode(Terms { ..sound, pre_money: 2_000_000.01 }))
      == refusal(2, "the share price is positive, but too low to report: under $0.00000001")
  })
}

// Changes one byte of a valid input, or truncates the input there.
test "damaged input is answered or refused, and never panics" (position: u16, new_byte: u8?) {
  var input = ratchet_json().into_bytes()
  index = Int(position) % input.size
  if new_byte is some(byte) { input[index] = byte } else { input.truncate(index) }
  _ = down_round.resolve(json.decode_strict<Terms>(input)) catch _ { return }
}

test "a reader that goes away ends the tool with 141" with scenarios {
  with_tool(() => {
    process = start_command("round.json")
    process.close_output()
    expect process.wait_for_exit(1m) == 141
  })
}
