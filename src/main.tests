// These tests run the real main on a simulated machine.
import server/scenarios { CommandResult, run_command, start_command }

const forms = "E4 = 1 + 240*sigma(3)\nE8 = 1 + 480*sigma(7)\n"

// Has the first 24 of Ramanujan's tau(n), after the constant term.
const tau = """
  tau = [0, 1, -24, 252, -1472, 4830, -6048, -16744, 84480, -113643, -115920, 534612, -370944,
    -577738, 401856, 1217160, 987136, -6905934, 2727432, 10661420, -7109760, -4219488, -12830688,
    18643272, 21288960]
  Delta = q*prod(1 - q^n)^24
  """

fn with_tool(scene: fn()) {
  scenarios.run(main, autostart: false, files: [("forms", forms), ("tau", tau)], scene)
}

fn first_line(result: CommandResult) -> Text { result.stdout.lines()[0] }

fn complaint(exit_code: u8, message: Str) -> CommandResult {
  CommandResult { exit_code, stderr: "identities: {message}\n" }
}

test "an identity is labeled with how far it was checked" with scenarios {
  expected = """
    E4^2 = E8  # 1000 terms checked
    # 1 identity up to degree 3, checked to O(q^1000) but not proved.
    # The search used 24 terms. The check used those and 976 more, modulo the fresh prime 6800683.

    """

  with_tool(() => {
    expect run_command("forms") == CommandResult { stdout: expected }
    expect run_command(each("", "-"), input: forms) == CommandResult { stdout: expected }
    expect first_line(run_command("forms --terms 77")) == "E4^2 = E8  # 77 terms checked"
    expect run_command("forms -d 1").stdout
      == "# No identities up to degree 1: the products are independent to O(q^19).\n"
  })
}

test "--brief leaves out the closing comments, and nothing else" with scenarios {
  with_tool(() => {
    expect run_command("forms --brief")
      == CommandResult { stdout: "E4^2 = E8  # 1000 terms checked\n" }
    expect run_command("forms --brief -d 1") == CommandResult {}
    expect run_command("tau --brief -d 11") == run_command("tau -d 11")
  })
}

test "a sum of multiples of earlier identities is left out" with scenarios {
  with_tool(() => {
    // E6*E8 = E4*E10 is E4 times the second of these, less E6 times the first.
    input = forms + "E6 = 1 - 504*sigma(5)\nE10 = 1 - 264*sigma(9)"
    expect run_command("-d 4", input: input).stdout.lines()[..3] == [
      "E4^2 = E8  # 1000 terms checked",
      "E4*E6 = E10  # 1000 terms checked",
      "# 2 identities up to degree 4, checked to O(q^1000) but not proved.",
    ]
  })
}

test "a list is checked to its end, and no further" with scenarios {
  with_tool(() => {
    expect first_line(run_command("tau")) == "Delta = tau  # 25 terms checked"
    expect run_command("tau --terms 26")
      == complaint(1, "too few coefficients: --terms asks for 26, but tau has only 25")
  })
}

test "a refusal says what's missing, and prints no identities" with scenarios {
  with_tool(() => {
    short = "too few coefficients:"
    expect run_command("tau -d 11")
      == complaint(1, "{short} the 13 products up to degree 11 need 26, but tau has only 25")
    expect run_command("forms -t 19")
      == complaint(1, "{short} the 3 products up to degree 1 need 20, but --terms allows only 19")
    expect run_command("", input: tau.replace("21288960", "21288961")) == complaint(
      1,
      "{short} a relation for Delta holds until q^24 and fails there, and tau has only 25",
    )

    expect run_command("--digits 2", input: "f = q\ng = 100*q") == complaint(
      1,
      "a relation needs a coefficient of more than 2 digits, so try a larger --digits",
    )
  })
}

test "a multiple of the two largest primes is nothing special" with scenarios {
  with_tool(() => {
    expect first_line(run_command("-d 1", input: "f = sigma(1)\ng = (3 + 8388593*8388587)*f"))
      == "g = 70368442188094*f  # 1000 terms checked"
  })
}

test "bad input ends with 2" with scenarios {
  with_tool(() => {
    expect run_command("x") == complaint(2, "\"x\": no such file or folder")
    expect run_command("", input: "f = q\ng = h")
      == complaint(2, "line 2, column 5: h isn't defined above")
    expect run_command("", input: "f = 1/q")
      == complaint(2, "f divides by zero, or by a series whose constant term is zero")
    scenarios.write_file("bytes", [u8(255)])
    expect run_command("bytes") == complaint(2, "the input isn't UTF-8 text")
    expect run_command(each("forms -d 0", "forms -t 0", "forms --digits 0")).exit_code == 2
  })
}

test "a reader that goes away ends the tool with 141" with scenarios {
  with_tool(() => {
    process = start_command("forms")
    process.close_output()
    expect process.wait_for_exit(1m) == 141
  })
}

test "an identity that's left out may need more digits than were asked for" with scenarios {
  eisenstein = """
    E4 = 1 + 240*sigma(3)
    E6 = 1 - 504*sigma(5)
    E8 = 1 + 480*sigma(7)
    E10 = 1 - 264*sigma(9)
    E12 = 1 + 65520/691*sigma(11)
    E14 = 1 - 24*sigma(13)
    E16 = 1 + 16320/3617*sigma(15)
    """

  with_tool(() => {
    result = run_command("--digits 5", input: eisenstein)
    expect result.stderr == ""
    expect result.stdout.lines()[4..6] == [
      "E6*E10 = -7601/3250*E4*E12 + 10851/3250*E16  # 1000 terms checked",
      "# 5 identities up to degree 3, checked to O(q^1000) but not proved.",
    ]
  })
}
