// These tests run the real main on a simulated machine.
import server/scenarios { CommandResult, run_command, start_command }

// Inputs

const forms = "E4 = 1 + 240*sigma(3)\nE8 = 1 + 480*sigma(7)\n"

const eta = "let eta = q^(1/24)*prod(1 - q^n)\n"

const j = "let E4 = 1 + 240*sigma(3)\nj = E4^3/(q*prod(1 - q^n)^24)\n"

const squares = """
  # Sums of two, four and six squares.
  r2 = 1 + 4*sigma(0, [1, 0, -1, 0])
  r4 = 1 + 8*sigma(1, [1, 1, 1, 0])
  r6 = 1 + 16*sigma(2, [1], [1, 0, -1, 0])
    - 4*sigma(2, [1, 0, -1, 0])
  """

// Has the first 24 of Ramanujan's tau(n), after the constant term.
const tau = """
  tau = [0, 1, -24, 252, -1472, 4830, -6048, -16744, 84480, -113643, -115920, 534612, -370944,
    -577738, 401856, 1217160, 987136, -6905934, 2727432, 10661420, -7109760, -4219488, -12830688,
    18643272, 21288960]
  Delta = q*prod(1 - q^n)^24
  """

// The Hauptmodul of level 2, from a table.
const hauptmodul = """
  T = q^-1*[1, 0, 276, -2048, 11202, -49152, 184024, -614400, 1881471, -5373952, 14478180, -37122048,
    91231550, -216072192, 495248952, -1102430208, 2390434947, -5061476352, 10487167336, -21301241856,
    42481784514, -83300614144, 160791890304, -305854488576, 573872089212, -1063005978624,
    1945403602764, -3519965179904, 6300794030460, -11164248047616]
  """

const level_eleven = """
  curve = [0, 1, -2, -1, 2, 1, 2, -2, 0, -2, -2, 1, -2, 4, 4, -1, -4, -2, 4, 0, 2, 2, -2, -1, 0]
  eta = q * prod(1 - q^n)^2 * prod(1 - q^(11n))^2

  """

// The first 20 of sigma(n), and 7 times those.
const sums = "[1, 3, 4, 7, 6, 12, 8, 15, 13, 18, 12, 28, 14, 24, 24, 31, 18, 39, 20, 42]"

const sevens =
  "[7, 21, 28, 49, 42, 84, 56, 105, 91, 126, 84, 196, 98, 168, 168, 217, 126, 273, 140, 294]"

// Helpers

fn with_tool(scene: fn()) {
  scenarios.run(
    main,
    autostart: false,
    files: [("forms", forms), ("squares", squares), ("tau", tau)],
    scene,
  )
}

fn first_line(result: CommandResult) -> Text { result.stdout.lines()[0] }

fn printed(terms: Int, identities: [Str]) -> CommandResult {
  CommandResult { stdout: identities.map(each => "{each}  # {terms} terms checked\n").join("") }
}

fn complaint(exit_code: u8, message: Str) -> CommandResult {
  CommandResult { exit_code, stderr: "identities: {message}\n" }
}

// Answers

test "an identity is labeled with how far it was checked" with scenarios {
  expected = """
    E4^2 = E8  # 1000 terms checked
    # 1 identity up to degree 3, checked to O(q^1000) but not proved.
    # The search used 24 terms. The check used those and 976 more, modulo the fresh prime 6800683.

    """

  with_tool(() => {
    expect run_command("forms") == CommandResult { stdout: expected }
    expect run_command(each("", "-"), input: forms) == CommandResult { stdout: expected }
    expect first_line(run_command("forms --terms 77")) == "E4^2 = E8  # 77 terms checked"
    expect run_command("forms -d 1").stdout
      == "# No identities up to degree 1: the products are independent to O(q^19).\n"
  })
}

test "--brief leaves out the closing comments, and nothing else" with scenarios {
  with_tool(() => {
    expect run_command("forms --brief")
      == CommandResult { stdout: "E4^2 = E8  # 1000 terms checked\n" }
    expect run_command("forms --brief -d 1") == CommandResult {}
    expect run_command("tau --brief -d 11") == run_command("tau -d 11")
  })
}

test "sums of squares are related" with scenarios {
  with_tool(() => {
    expect run_command("squares -d 2 --brief") == printed(1000, ["r2^2 = r4", "r2*r4 = r6"])
  })
}

test "a sum of multiples of earlier identities is left out" with scenarios {
  with_tool(() => {
    // E6*E8 = E4*E10 is E4 times the second of these, less E6 times the first.
    input = forms + "E6 = 1 - 504*sigma(5)\nE10 = 1 - 264*sigma(9)"
    expect run_command("-d 4", input: input).stdout.lines()[..3] == [
      "E4^2 = E8  # 1000 terms checked",
      "E4*E6 = E10  # 1000 terms checked",
      "# 2 identities up to degree 4, checked to O(q^1000) but not proved.",
    ]
  })
}

test "--digits has to cover a coefficient" with scenarios {
  with_tool(() => {
    expect run_command("-d 1 --digits 2", input: "f = sigma(1)\ng = 100*f\n") == complaint(
      1,
      "a relation needs a coefficient of more than 2 digits, so try a larger --digits",
    )
  })
}

test "an identity that's left out may need more digits than were asked for" with scenarios {
  eisenstein = """
    E4 = 1 + 240*sigma(3)
    E6 = 1 - 504*sigma(5)
    E8 = 1 + 480*sigma(7)
    E10 = 1 - 264*sigma(9)
    E12 = 1 + 65520/691*sigma(11)
    E14 = 1 - 24*sigma(13)
    E16 = 1 + 16320/3617*sigma(15)
    """

  with_tool(() => {
    result = run_command("--digits 5", input: eisenstein)
    expect result.stderr == ""
    expect result.stdout.lines()[4..6] == [
      "E6*E10 = -7601/3250*E4*E12 + 10851/3250*E16  # 1000 terms checked",
      "# 5 identities up to degree 3, checked to O(q^1000) but not proved.",
    ]
  })
}

test "a multiple of the two largest primes is nothing special" with scenarios {
  with_tool(() => {
    expect first_line(run_command("-d 1", input: "f = sigma(1)\ng = (3 + 8388593*8388587)*f"))
      == "g = 70368442188094*f  # 1000 terms checked"
  })
}

test "a reader that goes away ends the tool with 141" with scenarios {
  with_tool(() => {
    process = start_command("forms")
    process.close_output()
    expect process.wait_for_exit(1m) == 141
  })
}

// Poles and fractional exponents

test "the modular equation of level 2 is found" with scenarios {
  right = "k^3 + 1488*j*k^2 + 1488*j^2*k + j^3 - 162000*k^2 + 40773375*j*k - 162000*j^2"
  with_tool(() => {
    expect run_command("--brief -d 4", input: j + "k = j(q^2)")
      == printed(1000, ["j^2*k^2 = {right} + 8748000000*k + 8748000000*j - 157464000000000"])
  })
}

test "j is related to an eta quotient" with scenarios {
  input = eta + """
    let E4 = 1 + 240*sigma(3)
    let E6 = 1 - 504*sigma(5)
    j = 1728*E4^3/(E4^3 - E6^2)
    t = (eta/eta(q^2))^24
    """

  with_tool(() => {
    expect run_command("--brief", input: input)
      == printed(1000, ["t^3 = j*t^2 - 768*t^2 - 196608*t - 16777216"])
  })
}

test "a divisor that cancels for 999 terms has a pole of that order" with scenarios {
  with_tool(() => {
    expect run_command("-d 1 --brief", input: "f = 1/(1 + q^999 - 1)\ng = q^-999\n")
      == printed(1000, ["g = f"])
  })
}

test "the series that are searched may have any exponents" with scenarios {
  input = eta + """
    a = eta(q^2)^5/(eta^2*eta(q^4)^2)
    b = a(-q)
    c = 2*eta(q^4)^2/eta(q^2)
    h = eta(q^2)^3
    """

  with_tool(() => {
    expect run_command("--brief -d 4 -t 200", input: input)
      == printed(200, ["a*b*c = 2*h", "c^4 = -b^4 + a^4"])
  })
}

test "D and -q go by the exponents" with scenarios {
  input = eta + "P = 1 - 24*sigma(1)\nf = 1/eta\ng = D(f)\nx = 1/q + q\ny = x(-q)"
  with_tool(() => {
    expect run_command("--brief -d 2 -t 60", input: input) == printed(60, ["y = -x", "P*f = -24*g"])
  })
}

test "a term is a whole step, and the last one is checked whatever its phase" with scenarios {
  with_tool(() => {
    input = eta + "f = eta^23\ng = f + q^(959/24)"
    expect run_command("--brief -d 1 -t 39", input: input) == printed(39, ["g = f"])

    miss = "a relation for g holds until q^(959/24) and fails there"
    expect run_command("-d 1 -t 40", input: input)
      == complaint(1, "too few coefficients: {miss}, and --terms allows only 40")
  })
}

test "a multiple that fails sooner than its identity hides no relation" with scenarios {
  // To O(q^1000), g is f. But h is x*g, and differs from x*f at q^10.
  input = "f = sigma(1)\ng = f + q^1000\nx = q^-990*prod(1 - q^n)\nh = x*g"
  with_tool(() => {
    expect run_command("--brief -d 2", input: input) == printed(4312, ["g*x = h"])
    expect run_command("--brief -d 1", input: input) == printed(1000, ["g = f"])

    miss = "a relation for g holds until q^1000 and fails there"
    multiples = "so a pole makes its multiples fail below q^100"
    expect run_command("-d 2 -t 100", input: input)
      == complaint(1, "too few coefficients: {miss}, {multiples}, and --terms allows only 100")
  })
}

// Lists, and too few coefficients

test "a list is checked to its end, and no further" with scenarios {
  with_tool(() => {
    expect first_line(run_command("tau")) == "Delta = tau  # 25 terms checked"
    expect run_command("tau --terms 26")
      == complaint(1, "too few coefficients: --terms asks for 26, but tau has only 25")
  })
}

test "a refusal says what's missing, and prints no identities" with scenarios {
  with_tool(() => {
    short = "too few coefficients:"
    expect run_command("tau -d 11")
      == complaint(1, "{short} the 13 products up to degree 11 need 26, but tau has only 25")
    expect run_command("forms -t 19")
      == complaint(1, "{short} the 3 products up to degree 1 need 20, but --terms allows only 19")
    expect run_command("", input: tau.replace("21288960", "21288961")) == complaint(
      1,
      "{short} a relation for Delta holds until q^24 and fails there, and tau has only 25",
    )

    expect run_command("--digits 2", input: "f = q\ng = 100*q") == complaint(
      1,
      "a relation needs a coefficient of more than 2 digits, so try a larger --digits",
    )
  })
}

test "poles cost a list some of its terms, and a refusal says how many" with scenarios {
  with_tool(() => {
    expect run_command("--brief", input: j + hauptmodul)
      == printed(27, ["T^3 = j*T^2 - 696*T^2 - 48*j*T - 161472*T + 576*j - 12487168"])

    (short, known) = ("too few coefficients:", "T is known only to O(q^29), and at degree")
    expect run_command("--brief -t 28", input: j + hauptmodul) == complaint(
      1,
      "{short} --terms asks for 28, but {known} 3 the poles cost 2, which leaves 27",
    )

    need = "the 3 products up to degree 1 need 20"
    expect run_command("-d 99", input: j + hauptmodul)
      == complaint(1, "{short} {need}, but {known} 99 the poles cost 98, which leaves 0")
  })
}

test "a typo at either end of a table with a pole is noticed" with scenarios {
  // Only the constant term can change and leave a Hauptmodul.
  entry = each("[1", " 276", "-11164248047616")
  with_tool(() => {
    input = j + hauptmodul.replace(entry, "{entry}7")
    expect run_command("--brief", input: input).stdout == ""
  })
}

test "spreading out a short list doesn't make it enough" with scenarios {
  (spread, short) = ("f = q*a(q^24)\ng = q*b(q^24)\n", "too few coefficients: a list needs 20")
  with_tool(() => {
    expect run_command("-d 1 --brief", input: "let a = [1]\nlet b = [7]\n{spread}")
      == complaint(1, "{short} entries, but one in a has only 1")

    nineteen = "let table = {sums.replace(", 42]", "]")}\nlet b = {sevens}\n"
    expect run_command("-d 1 --brief", input: nineteen + spread.replace("a(", "table("))
      == complaint(1, "{short} entries, but one in table has only 19")

    twenty = "let unused = [1]\nlet a = {sums}\nlet b = {sevens}\n"
    expect run_command("-d 1 --brief", input: twenty + spread) == printed(480, ["g = 7*f"])
  })
}

test "a series that begins past what's known of it isn't taken for zero" with scenarios {
  reason = "powers of q make f begin at q^20 or later, and it's known only to O(q^20)"
  with_tool(() => {
    expect run_command(
      each("-d 1 --brief", "-d 1 -t 20"),
      input: "f = q^20*{List.filled_by(20, n => n + 1)}",
    ) == complaint(1, "too few coefficients: {reason}")
  })
}

test "zeros that are written count toward a start, and terms that cancel don't" with scenarios {
  reason = "powers of q make f begin at q^20 or later, and it's known only to O(q^20)"
  with_tool(() => {
    expect run_command("-d 1 --brief", input: "f = q^19*{List.filled_by(20, n => n)}")
      == complaint(1, "too few coefficients: {reason}")

    input = "let x = {List.filled(20, 1)}\nf = q^5*x - q^5/(1 - q)\n"
    expect run_command("-d 1 --brief", input: input) == printed(20, ["f = 0"])
  })
}

test "a short list doesn't let a false identity among other series through" with scenarios {
  miss = "a relation for B holds until q^37 and fails there"
  with_tool(() => {
    input = level_eleven + "let E2 = 1 - 24*sigma(1)\nB = E2(q^37)\n"
    expect run_command("-d 1 --brief", input: input)
      == complaint(1, "too few coefficients: {miss}, and curve has only 25")
    expect run_command("-d 1 --brief -t 25", input: input) == printed(25, ["eta = curve", "B = 1"])
    expect run_command("-d 2 --brief", input: level_eleven + forms)
      == printed(25, ["eta = curve", "E4^2 = E8"])
  })
}

// A named prime

test "the closing comment names the prime that's given" with scenarios {
  (prime, comment) = each((1_000_003, ""), (8_388_593, "# for the write-up\n"))
  expected = """
    E4^2 = E8  # 1000 terms checked
    # 1 identity up to degree 2, checked to O(q^1000) but not proved.
    # The search used 22 terms. The check used those and 978 more, modulo the fresh prime {prime}.

    """

  with_tool(() => {
    expect run_command("-d 2 --prime {prime}", input: comment + forms)
      == CommandResult { stdout: expected }
  })
}

test "--prime works with the other options, and where there's no identity" with scenarios {
  with_tool(() => {
    input = eta + "let E4 = 1 + 240*sigma(3)\nj = E4^3/eta^24\nt = (eta/eta(q^2))^24\n"
    expect run_command("--prime 1000033 -t 60 --brief", input: input)
      == printed(60, ["t^3 = j*t^2 - 768*t^2 - 196608*t - 16777216"])

    independent = "E4 = 1 + 240*sigma(3)\nE6 = 1 - 504*sigma(5)\n"
    expect run_command("-d 2 --prime 1000003", input: independent) == CommandResult {
      stdout: "# No identities up to degree 2: the products are independent to O(q^22).\n",
    }

    options = each("tau -d 11", "tau -t 26", "tau -d 2 --digits 1 --brief", "x")
    expect run_command("{options} --prime 1000003") == run_command(options)
  })
}

test "--prime takes only a prime from 1,000,000 up to 2^23" with scenarios {
  // 2887 is the largest prime whose square is in the range, and 8388617 the first above it.
  value = each("1000001", "999983", "8334769", "8388608", "8388617", "0", "-1000003", "x", "")
  with_tool(() => {
    result = run_command("forms --prime {value}".trim())
    expect result.exit_code == 2 and result.stdout == "" and result.stderr.contains("--prime")
  })
}

test "what can't be taken modulo the named prime is refused" with scenarios {
  advice = "so try another --prime"
  with_tool(() => {
    expect run_command("-d 1 --prime 1000003", input: "f = sigma(1)\ng = 1/(1000003 + q)\n")
      == complaint(
        1,
        "1000003 divides a denominator or a divisor's first coefficient in g, {advice}",
      )
    expect run_command("-d 1 --prime 1000003", input: "g = 1000003*sigma(1)\nf = sigma(1)\n")
      == complaint(1, "1000003 divides a denominator of an identity, {advice}")

    // That comes ahead of a list's being too short.
    expect run_command("-t 50 --prime 1000003", input: "f = [1/1000003]").stderr.contains(advice)

    // A numerator is no obstacle.
    expect run_command("--brief --prime 1000003", input: "f = sigma(1)\ng = 1000003*f")
      == printed(1000, ["g = 1000003*f"])
  })
}

test "a helper has to suit the named prime, even if it's raised to the power 0" with scenarios {
  input = "let scale = 1/1000003\nf = sigma(1)\ng = f*scale^0\n"
  place = "a denominator or a divisor's first coefficient in scale"
  with_tool(() => {
    expect run_command("-d 1 --prime 1000003", input: input)
      == complaint(1, "1000003 divides {place}, so try another --prime")
  })
}

// Reading the input

test "a CR by itself ends a line and its comment" with scenarios {
  with_tool(() => {
    expect run_command(
      "--brief",
      input: "E4 = 1 + 240*sigma(3) # weight 4\rE8 = 1 + 480*sigma(7)\r",
    ) == printed(1000, ["E4^2 = E8"])
  })
}

test "bad input ends with 2" with scenarios {
  with_tool(() => {
    expect run_command("x") == complaint(2, "\"x\": no such file or folder")
    expect run_command("", input: "f = q\ng = h")
      == complaint(2, "line 2, column 5: h isn't defined above")
    expect run_command("", input: "f = 1/(q - q)") == complaint(
      2,
      "f divides by a series that's zero as far as it's known, or that cancels for 1000 terms",
    )

    scenarios.write_file("bytes", [u8(255)])
    expect run_command("bytes") == complaint(2, "the input isn't UTF-8 text")
    expect run_command(each("forms -d 0", "forms -t 0", "forms --digits 0")).exit_code == 2
  })
}

test "a divisor that cancels for ever is named" with scenarios {
  with_tool(() => {
    result = run_command("--brief", input: forms + "nothing = 1/(E4^2 - E8)")
    expect result.exit_code == 2 and result.stderr.starts_with("identities: nothing divides by")
  })
}

test "exponents that don't fit are blamed on their definition" with scenarios {
  with_tool(() => {
    expect run_command("--brief", input: eta + "mixed = eta + eta(q^2)")
      == complaint(2, "mixed adds series whose exponents don't differ by whole numbers")
    expect run_command("", input: eta + "let signed = eta(-q)\nf = q")
      == complaint(2, "signed puts -q into a series whose exponents aren't whole numbers")
  })
}
