// These tests run the real main on a simulated machine. The zeros come from mpmath.
import server/scenarios { CommandResult, run_command, start_command }

fn with_tool(scene: fn()) { scenarios.run(main, autostart: false, scene) }

const first_ten = """
  14.134725141734693790457251983562
  21.022039638771554992628479593896
  25.010857580145688763213790992562
  30.424876125859513210311897530584
  32.935061587739189690662368964074
  37.586178158825671257217763480705
  40.918719012147495187398126914633
  43.327073280914999519496122165406
  48.005150881167159727942472749427
  49.773832477672302181916784678563
  """

const first_zero =
  "14.13472514173469379045725198356247027078425711569924317568556746014996342980925676"
    + "49490103931715610127792029715487974367661426914698822545825053632394471377804133"
    + "812372059705496219558658602005555667258360107737002054109826"

fn found(what: Str) -> Text { "Found {what}. The scan may have missed some.\n" }

test "the first ten zeros" with scenarios {
  with_tool(() => {
    expect run_command("0 50")
      == CommandResult { stdout: "{first_ten}\n", stderr: found("10 zeros from 0 to 50") }
  })
}

test "digits are cut off, never rounded, at each length of number" with scenarios {
  digits = each(1, 2, 6, 20, 40, 55, 90, 125, 220)
  with_tool(() => expect run_command("14 15 -d {digits}").stdout == "{first_zero[..3 + digits]}\n")
}

test "Lehmer's close pair, with its brackets" with scenarios {
  range = each("7005 7006", "7005.05 7005.11", "7004.5 7006 --step 0.3")
  with_tool(() => {
    expect run_command("{range} --digits 4 --brackets").stdout == """
      7005.0628  Z(7005.0628) < 0 < Z(7005.0629)
      7005.1005  Z(7005.1005) > 0 > Z(7005.1006)

      """
  })
}

test "zeros with the same digits still have their own brackets" with scenarios {
  with_tool(() => {
    expect run_command("7005 7005.2 -d 0 -b --step 0.08").stdout == """
      7005  Z(7005) < 0 < Z(7005.08)
      7005  Z(7005.08) > 0 > Z(7005.16)

      """
  })
}

test "an empty result doesn't say that there's nothing to find" with scenarios {
  range = each(("0", "0"), ("0", "14.1347"), ("14.1348", "21"))
  with_tool(() => {
    expect run_command("{range.0} {range.1}")
      == CommandResult { stderr: found("0 zeros from {range.0} to {range.1}") }
  })
}

test "a range that starts very near a zero raises the precision" with scenarios {
  with_tool(() => {
    expect run_command("{first_zero[..50]} 15 -d 5").stdout == "14.13472\n"
    expect run_command("14 {first_zero[..50]} -d 5").stdout == ""
  })
}

test "a step may be far finer than the digits, or wider than the range" with scenarios {
  arguments = each(
    "14.13472514173469379045725 14.13472514173469379045726 --step 0.000000000000000000000001",
    "12 16 --step 1000000000000",
  )

  with_tool(() => expect run_command("{arguments} -d 3").stdout == "14.134\n")
}

test "a range that starts too near a zero is marked undecided" with scenarios {
  with_tool(() => {
    expect run_command("{first_zero} 22 -d 5") == CommandResult {
      exit_code: 1,
      stdout: "undecided at {first_zero}\n21.02203\n",
      stderr: found("1 zero from {first_zero} to 22, and left 1 point undecided"),
    }
  })
}

// Lehmer's pair, which are a quarter of a step apart.
const lehmer_low = "7005.062866174920581380343783588841"
const lehmer_high = "7005.100564672646721568720431979517"

test "an undecided end doesn't hide the zero in the step beside it" with scenarios {
  with_tool(() => {
    expect run_command("{lehmer_low} 7006 -d 5 --max-bits 60") == CommandResult {
      exit_code: 1,
      stdout: "undecided at {lehmer_low}\n7005.10056\n",
      stderr: found("1 zero from {lehmer_low} to 7006, and left 1 point undecided"),
    }

    expect run_command("7005 {lehmer_high} -d 5 --max-bits 60").stdout
      == "7005.06286\nundecided at {lehmer_high}\n"
  })
}

test "nor does it when the sweep has the rest of the range" with scenarios {
  with_tool(() => {
    [low, high] = run_command("7005 7006 -d 100").stdout.lines() else panic("there's a pair")
    expect run_command("{low} 7006 -d 5").stdout == "undecided at {low}\n7005.10056\n"
    expect run_command("7004.5 {high} -d 5").stdout == "7005.06286\nundecided at {high}\n"
  })
}

test "with too little precision, only the established digits are printed" with scenarios {
  (bits, places) = each((60, 10), (100, 22), (200, 52))
  with_tool(() => {
    result = run_command("14 15 -d 60 --max-bits {bits}")
    (digits, rest) = result.stdout.cut(' ')
    expect first_zero.starts_with(digits) and 3 + places <= digits.size < 63
    expect rest is some(text) and text.contains(") < 0 < Z(") and text.contains("undecided at 14.1")
    expect result.exit_code == 1
    expect result.stderr == found("1 zero from 14 to 15, and left 1 point undecided")
  })
}

test "a sample that also stops a bracket from narrowing is one undecided point" with scenarios {
  with_tool(() => {
    expect run_command("13.63472514173469 15 -d 14 --max-bits 60") == CommandResult {
      exit_code: 1,
      stdout: "14.1347251417346  Z(14.13472514173468) < 0 < Z(14.13472514173470)"
        + "  undecided at 14.13472514173469\n",
      stderr: found("1 zero from 13.63472514173469 to 15, and left 1 point undecided"),
    }
  })
}

// A test may only take so many steps, so this fails if any stage does long work for each place.
test "with a limit on precision, even the most places take little work" with scenarios {
  (range, bits, places) = each(("14 15", 60, 10), ("14 15", 500, 140), ("14 15 --step 1", 120, 28))
  with_tool(() => {
    (digits, _) = run_command("{range} -d 100000 --max-bits {bits}").stdout.cut(' ')
    expect first_zero.starts_with(digits) and digits.size >= 3 + places
  })
}

// This height is 10^-25 from the zero, and a window's three words could tell which side it's on.
test "a limit on precision holds even if the digits need less" with scenarios {
  from = first_zero[..28]
  with_tool(() => {
    expect run_command("{from} 15 -d 5 --max-bits {each(60, 80)}").stdout == "undecided at {from}\n"
    expect run_command("{from} 15 -d 5 --max-bits 120").stdout == "14.13472\n"
  })
}

test "a wrong command line is refused" with scenarios {
  (arguments, message) = each(
    ("10", "TO"),
    ("20 10", "FROM is above TO"),
    ("-1 10", "not negative"),
    ("0 1e3", "must be a decimal"),
    ("0 100000000.1", "TO is above 100000000"),
    ("0 10 --step 0.0", "--step must be above 0"),
    ("0 10 --digits 100001", "--digits"),
    ("0 10 --max-bits 59", "--max-bits"),
  )

  with_tool(() => {
    result = run_command(arguments)
    expect result.exit_code == 2 and result.stdout == "" and result.stderr.contains(message)
  })
}

test "a reader that goes away ends the tool with 141" with scenarios {
  with_tool(() => {
    process = start_command("0 30")
    process.close_output()
    expect process.wait_for_exit(1m) == 141
  })
}
