// These tests run the real main on a simulated machine. The zeros come from mpmath.
import server/scenarios { CommandResult, run_command, start_command }
import ./known { first_zero }

fn with_tool(scene: fn()) { scenarios.run(main, autostart: false, scene) }

const first_ten = """
  14.134725141734693790457251983562
  21.022039638771554992628479593896
  25.010857580145688763213790992562
  30.424876125859513210311897530584
  32.935061587739189690662368964074
  37.586178158825671257217763480705
  40.918719012147495187398126914633
  43.327073280914999519496122165406
  48.005150881167159727942472749427
  49.773832477672302181916784678563
  """

fn found(what: Str) -> Text { "Found {what}. The scan may have missed some.\n" }

test "the first ten zeros" with scenarios {
  with_tool(() => {
    expect run_command("0 50")
      == CommandResult { stdout: "{first_ten}\n", stderr: found("10 zeros from 0 to 50") }
  })
}

test "digits are cut off, never rounded, at each length of number" with scenarios {
  digits = each(1, 2, 6, 20, 40, 55, 90, 125, 220)
  with_tool(() => expect run_command("14 15 -d {digits}").stdout == "{first_zero[..3 + digits]}\n")
}

test "Lehmer's close pair, with its brackets" with scenarios {
  range = each("7005 7006", "7005.05 7005.11", "7004.5 7006 --step 0.3")
  with_tool(() => {
    expect run_command("{range} --digits 4 --brackets").stdout == """
      7005.0628  Z(7005.0628) < 0 < Z(7005.0629)
      7005.1005  Z(7005.1005) > 0 > Z(7005.1006)

      """
  })
}

test "zeros with the same digits still have their own brackets" with scenarios {
  with_tool(() => {
    expect run_command("7005 7005.2 -d 0 -b --step 0.08") == CommandResult {
      stdout: """
        7005  Z(7005) < 0 < Z(7005.08)
        7005  Z(7005.08) > 0 > Z(7005.16)

        """,
      stderr: found("2 zeros from 7005 to 7005.2"),
    }
  })
}

test "an empty result doesn't say that there's nothing to find" with scenarios {
  range = each(("0", "0"), ("14.5", "14.5"), ("0", "14.1347"), ("14.1348", "21"))
  with_tool(() => {
    expect run_command("{range.0} {range.1}")
      == CommandResult { stderr: found("0 zeros from {range.0} to {range.1}") }
  })
}

test "a range that starts very near a zero raises the precision" with scenarios {
  with_tool(() => {
    expect run_command("{first_zero[..50]} 15 -d 5").stdout == "14.13472\n"
    expect run_command("14 {first_zero[..50]} -d 5").stdout == ""
  })
}

test "a step may be far finer than the digits, or wider than the range" with scenarios {
  arguments = each(
    "14.13472514173469379045725 14.13472514173469379045726 --step 0.000000000000000000000001",
    "12 16 --step 1000000000000",
  )

  with_tool(() => expect run_command("{arguments} -d 3").stdout == "14.134\n")
}

test "a range that starts too near a zero is marked undecided" with scenarios {
  with_tool(() => {
    expect run_command("{first_zero} 22 -d 5") == CommandResult {
      exit_code: 1,
      stdout: "undecided at {first_zero}\n21.02203\n",
      stderr: found("1 zero from {first_zero} to 22, and left 1 point undecided"),
    }
  })
}

// Lehmer's pair, which are a quarter of a step apart.
const lehmer_low = "7005.062866174920581380343783588841"
const lehmer_high = "7005.100564672646721568720431979517"

test "an undecided end doesn't hide the zero in the step beside it" with scenarios {
  with_tool(() => {
    expect run_command("{lehmer_low} 7006 -d 5 --max-bits 60") == CommandResult {
      exit_code: 1,
      stdout: "undecided at {lehmer_low}\n7005.10056\n",
      stderr: found("1 zero from {lehmer_low} to 7006, and left 1 point undecided"),
    }

    expect run_command("7005 {lehmer_high} -d 5 --max-bits 60").stdout
      == "7005.06286\nundecided at {lehmer_high}\n"
  })
}

test "nor does it when the sweep has the rest of the range" with scenarios {
  with_tool(() => {
    [low, high] = run_command("7005 7006 -d 100").stdout.lines() else panic("there's a pair")
    expect run_command("{low} 7006 -d 5").stdout == "undecided at {low}\n7005.10056\n"
    expect run_command("7004.5 {high} -d 5").stdout == "7005.06286\nundecided at {high}\n"
  })
}

test "with too little precision, only the established digits are printed" with scenarios {
  (bits, places) = each((60, 10), (100, 22), (200, 52))
  with_tool(() => {
    result = run_command("14 15 -d 60 --max-bits {bits}")
    (digits, rest) = result.stdout.cut(' ')
    expect first_zero.starts_with(digits) and 3 + places <= digits.size < 63
    expect rest is some(text) and text.contains(") < 0 < Z(") and text.contains("undecided at 14.1")
    expect result.exit_code == 1
    expect result.stderr == found("1 zero from 14 to 15, and left 1 point undecided")
  })
}

test "a sample that also stops a bracket from narrowing is one undecided point" with scenarios {
  with_tool(() => {
    expect run_command("13.63472514173469 15 -d 14 --max-bits 60") == CommandResult {
      exit_code: 1,
      stdout: "14.1347251417346  Z(14.13472514173468) < 0 < Z(14.13472514173470)"
        + "  undecided at 14.13472514173469\n",
      stderr: found("1 zero from 13.63472514173469 to 15, and left 1 point undecided"),
    }
  })
}

// A test may only take so many steps, so this fails if any stage does long work for each place.
test "with a limit on precision, even the most places take little work" with scenarios {
  (range, bits, places) = each(("14 15", 60, 10), ("14 15", 500, 140), ("14 15 --step 1", 120, 28))
  with_tool(() => {
    (digits, _) = run_command("{range} -d 100000 --max-bits {bits}").stdout.cut(' ')
    expect first_zero.starts_with(digits) and digits.size >= 3 + places
  })
}

// This height is 10^-25 from the zero, and a window's three words could tell which side it's on.
test "a limit on precision holds even if the digits need less" with scenarios {
  from = first_zero[..28]
  with_tool(() => {
    expect run_command("{from} 15 -d 5 --max-bits {each(60, 80)}").stdout == "undecided at {from}\n"
    expect run_command("{from} 15 -d 5 --max-bits 120").stdout == "14.13472\n"
  })
}

test "a wrong command line is refused" with scenarios {
  (arguments, message) = each(
    ("10", "TO"),
    ("20 10", "FROM is above TO"),
    ("-1 10", "not negative"),
    ("0 1e3", "must be a decimal"),
    ("0 100000000.1", "TO is above 100000000"),
    ("0 10 --step 0.0", "--step must be above 0"),
    ("0 10 --digits 100001", "--digits"),
    ("0 10 --max-bits 59", "--max-bits"),
    ("10 30 --after 2", "one height"),
    ("10 30 --before 2", "one height"),
    ("10 30 --skip 0", "one height"),
    ("10 --skip 1", "--after or --before"),
    ("10 --skip 0 --before 1 --after 1", "just one"),
    ("10 --after 0", "--after"),
    ("10 --before 0", "--before"),
    ("10 --after 1000000001", "--after"),
    ("10 --before 1000000001", "--before"),
    ("10 --after 1 --skip 1000000001", "--skip"),
    ("10 --after 1 --skip -1", "--skip"),
    ("100000000.1 --before 1", "T is above 100000000"),
    ("-1 --after 1", "not negative"),
    ("10 --after 1 --step 0", "--step must be above 0"),
    ("10 30 --end-digits 100001", "--end-digits"),
    ("10 30 --end-digits -1", "--end-digits"),
    ("10 --after 1 --end-digits 1.5", "--end-digits"),
  )

  with_tool(() => {
    result = run_command(arguments)
    expect result.exit_code == 2 and result.stdout == "" and result.stderr.contains(message)
  })
}

test "a reader that goes away ends the tool with 141" with scenarios {
  with_tool(() => {
    process = start_command(each("0 30", "0 --after 3", "0 30 --end-digits 1"))
    process.close_output()
    expect process.wait_for_exit(1m) == 141
  })
}

test "the zeros after a height, and the next from the summary's end" with scenarios {
  with_tool(() => {
    expect run_command("0 --after 3")
      == CommandResult { stdout: first_ten[..102], stderr: found("3 zeros from 0 to 25.3") }
    expect run_command("25.3 --after 7").stdout == "{first_ten[102..]}\n"
  })
}

test "the zeros on both sides of a million" with scenarios {
  with_tool(() => {
    expect run_command("1000000 --before 2 --after 2 -d 9") == CommandResult {
      stdout: "999999.372405066\n999999.793417127\n1000000.584097696\n1000000.828343490\n",
      stderr: found("4 zeros from 999999.36 to 1000000.88"),
    }
  })
}

test "the zero after the next 9,999" with scenarios {
  with_tool(() => {
    expect run_command("0 --skip 9999 --after 1 -d 100") == CommandResult {
      stdout: "9877.78265400550114277409907069012357762246805178111599600544827405895551191730350777"
        + "41132662008561172706\n",
      stderr: found("1 zero from 9876.58 to 9877.84"),
    }
  })
}

test "a skip can end between a close pair" with scenarios {
  with_tool(() => {
    expect run_command("7006 --before 2 --skip 1 -d 4 -b") == CommandResult {
      stdout: """
        7004.0437  Z(7004.0437) > 0 > Z(7004.0438)
        7005.0628  Z(7005.0628) < 0 < Z(7005.0629)

        """,
      stderr: found("2 zeros from 7004.04 to 7005.09"),
    }
  })
}

test "the near end is T as it was given, and the far end is the same for any digits"
    with scenarios {
  digits = each(0, 5, 30, 120)
  with_tool(() => {
    expect run_command("7005.00 --after 1 -d {digits}").stderr
      == found("1 zero from 7005.00 to 7005.07")
    expect run_command("22.0 --before 1 --skip 0 -d {digits}").stderr
      == found("1 zero from 21 to 22.0")
  })
}

const short_below = "The scan reached 0 with fewer than asked for.\n"

test "a side that runs out says so, and the other doesn't make up for it" with scenarios {
  with_tool(() => {
    expect run_command("30 --before 5 --after 1 -d 3") == CommandResult {
      exit_code: 4,
      stdout: "14.134\n21.022\n25.010\n30.424\n",
      stderr: short_below + found("4 zeros from 0 to 30.44"),
    }

    expect run_command("30 --before 3 -d 3").exit_code == 0
    expect run_command("30 --before 1000000000 --skip 1000000000")
      == CommandResult { exit_code: 4, stderr: short_below + found("0 zeros from 0 to 0") }
    expect run_command("100000000 --after 1") == CommandResult {
      exit_code: 4,
      stderr: "The scan reached 100000000 with fewer than asked for.\n"
        + found("0 zeros from 100000000 to 100000000"),
    }
  })
}

test "a T that's a hair below a zero only has it on one side" with scenarios {
  with_tool(() => {
    expect run_command("{first_zero[..41]} --before 1 --after 1 -d 45") == CommandResult {
      exit_code: 4,
      stdout: "{first_zero[..48]}\n",
      stderr: short_below + found("1 zero from 0 to 14.60{first_zero[5..41]}"),
    }
  })
}

test "an undecided sample among skipped zeros is marked and counted" with scenarios {
  places = "13472514173469379"
  with_tool(() => {
    expect run_command("12.{places} --skip 1 --after 1 -d 3 --step 0.5 --max-bits 60")
      == CommandResult {
        exit_code: 1,
        stdout: "undecided at 14.{places}\n21.022\n",
        stderr: found("1 zero from 14.6{places[1..]} to 21.{places}, and left 1 point undecided"),
      }
  })
}

test "an undecided T is marked once, and hides neither side" with scenarios {
  with_tool(() => {
    result = run_command("{lehmer_low} --before 1 --after 1 -d 5 --max-bits 60")
    expect result.stdout == "7004.04372\nundecided at {lehmer_low}\n7005.10056\n"
    expect result.exit_code == 1 and result.stderr.contains("2 zeros from 7003.94")
    expect result.stderr.ends_with(", and left 1 point undecided. The scan may have missed some.\n")
  })
}

test "an undecided T is marked after a skip, and outranks running out" with scenarios {
  with_tool(() => {
    expect run_command("{lehmer_high} --before 1 --skip 1 -d 5 --max-bits 60").stdout
      == "7004.04372\nundecided at {lehmer_high}\n"
    expect run_command("{first_zero} --before 1 -d 5") == CommandResult {
      exit_code: 1,
      stdout: "undecided at {first_zero}\n",
      stderr: short_below + found("0 zeros from 0 to {first_zero}, and left 1 point undecided"),
    }
  })
}

test "a bracket that can't be narrowed counts as a zero, and a skipped one isn't tried"
    with scenarios {
  with_tool(() => {
    result = run_command("0 --skip 1 --after 2 --max-bits 60")
    [second, third] = result.stdout.lines() else panic("two were asked for")
    expect second.starts_with("21.02203963") and third.starts_with("25.01085758")
    expect result.exit_code == 1 and result.stderr.contains("left 2 points undecided")
  })
}

test "zeros with the same digits count as two" with scenarios {
  with_tool(() => expect run_command("7005 --after 2 -d 0").stdout == "7005\n7005\n")
}

test "the help says that a missed zero shifts the count" with scenarios {
  with_tool(() => expect run_command("--help").stdout.contains("A missed zero shifts the count."))
}

// Short ends change nothing else, so this gives the ends alone.
fn short_ends(arguments: Str, places: Int) -> Text {
  (short, full) = (run_command("{arguments} --end-digits {places}"), run_command("{arguments} -b"))
  expect short.exit_code == full.exit_code and short.stderr == full.stderr
  expect short.stdout.lines().map(line => "{line.cut(' ').0}")
    == full.stdout.lines().map(line => "{line.cut(' ').0}")
  short.stdout.lines().map(line => "{line.cut_text("  ").1 else line}").join(", ")
}

test "ends are rounded outward, and keep their trailing zeros" with scenarios {
  with_tool(() => {
    expect run_command("10 30 --end-digits 3") == CommandResult {
      stdout: """
        14.134725141734693790457251983562  Z(14.134) < 0 < Z(14.135)
        21.022039638771554992628479593896  Z(21.022) > 0 > Z(21.023)
        25.010857580145688763213790992562  Z(25.010) < 0 < Z(25.011)

        """,
      stderr: found("3 zeros from 10 to 30"),
    }

    expect run_command("24 34 -d 10 -b --end-digits 1").stdout == """
      25.0108575801  Z(25.0) < 0 < Z(25.1)
      30.4248761258  Z(30.4) > 0 > Z(30.5)
      32.9350615877  Z(32.9) < 0 < Z(33.0)

      """
    expect short_ends("10 23 -d 60", 0) == "Z(14) < 0 < Z(15), Z(21) > 0 > Z(22)"
  })
}

test "ends are shortened with one height too" with scenarios {
  with_tool(() => {
    expect short_ends("0 --skip 9999 --after 1 -d 100", 5) == "Z(9877.78265) > 0 > Z(9877.78266)"
    expect short_ends("30 --before 5 --after 1 -d 12", 4)
      == "Z(14.1347) < 0 < Z(14.1348), Z(21.0220) > 0 > Z(21.0221), "
        + "Z(25.0108) < 0 < Z(25.0109), Z(30.4248) > 0 > Z(30.4249)"
  })
}

test "short ends and undecided lines stay as they are" with scenarios {
  (arguments, places) = each(
    ("14 15 -d 4", 10),
    ("14 15 -d 4", 100_000),
    ("14 15 -d 20 --max-bits 60", 3),
    ("7005 7005.2 -d 0 --step 0.08", 2),
  )

  with_tool(() => {
    expect run_command("{arguments} --end-digits {places}") == run_command("{arguments} -b")
  })
}

test "a close pair's ends take the places that keep them apart" with scenarios {
  with_tool(() => {
    expect run_command("7005 7006 -d 4 --end-digits 0") == CommandResult {
      stdout: "7005.0628  Z(7005) < 0 < Z(7005.1)\n7005.1005  Z(7005.1) > 0 > Z(7006)\n",
      stderr: found("2 zeros from 7005 to 7006"),
    }

    expect short_ends("7005 7006", 0) == "Z(7005) < 0 < Z(7005.1), Z(7005.1) > 0 > Z(7006)"
    expect short_ends("7005 7005.2 -d 0 --step 0.08", 0)
      == "Z(7005) < 0 < Z(7005.08), Z(7005.08) > 0 > Z(7005.2)"
    expect short_ends("7005 7006", 1) == "Z(7005.0) < 0 < Z(7005.1), Z(7005.1) > 0 > Z(7005.2)"
  })
}

// The one step also holds 150.925 and 153.024, so Z has the same sign at 150 and 151.
test "an end doesn't pass a zero that the scan missed" with scenarios {
  with_tool(() => {
    expect short_ends("147.6 153.6 --step 6", 0) == "Z(150) < 0 < Z(150.1)"

    // With two steps, those are a pair beside a zero.
    expect short_ends("147.6 153.6 --step 3", 0)
      == "Z(150) < 0 < Z(150.1), Z(150.9) > 0 > Z(151), Z(153) < 0 < Z(153.1)"
  })
}

test "an end doesn't pass FROM, TO, T or the summary's range" with scenarios {
  with_tool(() => {
    expect run_command("14.1 14.14 -d 6 --end-digits 0") == CommandResult {
      stdout: "14.134725  Z(14.1) < 0 < Z(14.14)\n",
      stderr: found("1 zero from 14.1 to 14.14"),
    }

    expect short_ends("14.1 14.14", 0) == "Z(14.1) < 0 < Z(14.14)"
    expect short_ends("{first_zero[..25]} 15", 2) == "Z({first_zero[..25]}) < 0 < Z(14.14)"
    expect short_ends("14.5 --before 1 --after 1 --step 2", 0)
      == "Z(14) < 0 < Z(14.2), Z(21) > 0 > Z(22)"
    expect short_ends("21.01 --before 1 --after 1 --step 2", 0)
      == "Z(14) < 0 < Z(15), Z(21.02) > 0 > Z(22)"
    expect short_ends("0 --skip 2 --after 1", 0) == "Z(25) < 0 < Z(25.1)"
    expect short_ends("47.9 --skip 1 --after 1 --step 1.5", 0) == "Z(49.7) > 0 > Z(50)"
  })
}

test "marks keep their places among short lines" with scenarios {
  with_tool(() => {
    expect short_ends("{lehmer_low} --before 1 --after 1 -d 5 --max-bits 60 --step 1", 0)
      == "Z(7004) > 0 > Z(7005), undecided at {lehmer_low}, Z(7005.1) > 0 > Z(7006)"
    expect short_ends("{first_zero} 14.5 -d 5", 0) == "undecided at {first_zero}"
  })
}

test "the help covers short ends" with scenarios {
  with_tool(() => expect run_command("--help").stdout.contains("--end-digits P"))
}

test "a close pair beside another zero is listed, in a range and by count" with scenarios {
  with_tool(() => {
    expect run_command("2276676 2276678 -d 3") == CommandResult {
      stdout: "2276676.076\n2276676.192\n2276676.207\n2276677.708\n",
      stderr: found("4 zeros from 2276676 to 2276678"),
    }

    expect run_command("2276676 --skip 1 --after 2").stdout
      == "2276676.192057325037934695463081042344\n2276676.207558816982195885811433782316\n"
    expect run_command("442836.1424 --before 3 -d 9").stdout
      == "442835.615658531\n442835.675991053\n442835.763934765\n"
  })
}

test "such a pair's short ends keep clear of each other, and of the zero beside it" with scenarios {
  with_tool(() => {
    expect run_command("2276676 2276678 -d 10 --end-digits 0").stdout == """
      2276676.0768309016  Z(2276676) > 0 > Z(2276676.1)
      2276676.1920573250  Z(2276676.1) < 0 < Z(2276676.2)
      2276676.2075588169  Z(2276676.2) > 0 > Z(2276677)
      2276677.7088300441  Z(2276677) < 0 < Z(2276678)

      """
  })
}

test "three zeros in one step of 0.5 are all listed" with scenarios {
  set_time_limit(120s)
  with_tool(() => {
    expect run_command("442835.5 442836 -d 3 --step 0.5") == CommandResult {
      stdout: "442835.615\n442835.675\n442835.763\n",
      stderr: found("3 zeros from 442835.5 to 442836"),
    }
  })
}

test "raising TO by a hair loses no pair" with scenarios {
  with_tool(() => {
    expect run_command("17143.576 17143.836000000001 -d 6") == CommandResult {
      stdout: "17143.786536\n17143.821843\n",
      stderr: found("2 zeros from 17143.576 to 17143.836000000001"),
    }

    expect run_command("71732.7 71732.920000000001 -d 3").stdout == "71732.901\n71732.915\n"
  })
}
