fn number(n: Int) -> Expression { :number(Integer.from_int(n)) }

fn expression_of(text: Str) -> Expression { parse("let f = q\ng = {text}")[1].expression }

fn complaint(text: Str) -> Text {
  _ = parse(text) catch e { return "{e.line}:{e.column} {e.message}" }
  "accepted"
}

test "powers bind tightest, and then signs, products and sums" {
  expect expression_of("1 - -q^2/3")
    == :sum([number(1), :negated(:product([:negated(:power(:q, 2)), :inverse(number(3))]))])
  expect expression_of(each("f^-2", "f^(-2)")) == :power(:inverse(:earlier(0, :plus, 1)), 2)
}

test "q takes a fractional exponent in brackets" {
  expect expression_of("q^(1/24)") == :power(:root_of_q(24), 1)
  expect expression_of("q^( -2 / 6 )") == :power(:inverse(:root_of_q(6)), 2)
  expect expression_of("q^1/2") == :product([:power(:q, 1), :inverse(number(2))])
}

test "each kind of series is read" {
  one = Fraction.whole(Integer.from_int(1))
  half = Fraction { numerator: Integer.from_int(-1), denominator: Nat.from_u64(2) }
  expect expression_of("[1, # a comment\n -1/2,]") == :list([one, half])
  expect expression_of("sigma(3)") == :divisor_sum(3, [one], [one])
  expect expression_of("sigma(0, [1, -1/2], [-1/2])") == :divisor_sum(0, [one, half], [half])
  expect expression_of("D(f(-q^3))") == :derivative(:earlier(0, :minus, 3))
  expect expression_of(each("prod(1 + q^(5n-4))", "prod(1+q^(5*n - 4))"))
    == :infinite_product(Progression { sign: :plus, first: 1, step: 5 })
  expect expression_of("prod(1 - q^(n+2))")
    == :infinite_product(Progression { sign: :minus, first: 3, step: 1 })
}

test "a definition may go on for several lines" {
  found = parse("\u{feff}# Two series\r\nlet a = 1\r\n  + q  # more\r\n\r\n letter = a *\r\n a")
  expect found.map(each => (each.name, each.is_searched)) == [("a", false), ("letter", true)]
}

table Mistake     | text: Str                 | complaint: Str {
  empty           | ""                        | "1:1 expected a series to search, such as E4 = 1 + 240*sigma(3)"
  no_name         | "2 = q"                   | "1:1 expected a name"
  reserved_name   | "q = 1"                   | "1:1 the name q is reserved"
  twice           | "a = 1\na = 2"            | "2:1 a is already defined"
  itself          | "a = a"                   | "1:5 a isn't defined above"
  no_operator     | "a = 2q"                  | "1:6 expected an operator, such as *, or the end of the line"
  decimal         | "a = 1\nb = 1.5"          | "2:6 expected an operator, such as *, or the end of the line"
  unfinished      | "a = 1 +"                 | "1:8 expected a number, a name, a list or a bracket"
  empty_list      | "a = []"                  | "1:6 expected a whole number"
  zero_below      | "a = [1/0]"               | "1:8 a denominator can't be 0"
  huge_power      | "a = q^99999999999999999" | "1:7 this number is too large"
  zero_step       | "a = q\nb = a(q^0)"       | "2:9 expected a number above 0"
  constant_factor | "a = prod(1-q^(n-1))"     | "1:14 the exponent must be positive at n = 1"
  root_of_series  | "a = (1 + q)^(1/2)"       | "1:15 only q takes a fractional exponent"
  root_of_power   | "a = (q^2)^(1/2)"         | "1:13 only q takes a fractional exponent"
  zero_root       | "a = q^(1/0)"             | "1:10 expected a number above 0"
  power_inside    | "a = prod((1-q^n)^2)"     | "1:10 expected a factor, as in prod(1 - q^n)^24"
}

test "a mistake is reported where it is" {
  mistake = each(Mistake.all)
  expect complaint(mistake.text) == mistake.complaint
}

expect complaint("a = " + "(".repeat(1000)) == "1:206 this is nested too deeply"

test "damaged text is read or refused, without a panic" (position: u16, new_byte: u8?) {
  var text =
    copy "let f = [1, -2/3]\ng = -D(f(-q^2))^-2/prod(1+q^(2*n-1)) + sigma(1, [1])*q^(-1/2)".bytes
  index = Int(position) % text.size
  if new_byte is some(byte) { text[index] = byte } else { text.truncate(index) }
  expect not complaint(text.utf8_lossy()).is_empty()
}

test "brackets nest 200 deep, and no deeper" {
  (opening, depth) = (each("(", "D(", "1 + q*(", "-("), each(199..=201))
  answer = complaint("a = " + opening.repeat(depth) + "q" + ")".repeat(depth))
  expect answer.ends_with(if depth <= 200 { "accepted" } else { "this is nested too deeply" })
}

const sample_lines: List<Text> = [
  "", "# c = 1", "let a = q # one", "b = [1,", " 2]", "c = 3", " + q",
]

test "line ends change neither what's read nor where a mistake is" (lines: List<(u8, u8)>) {
  var plain = "", mixed = ""
  for (choice, end) in lines.first_items(6) {
    // The space keeps a CR and the next line's LF from being one line end.
    line = " " + sample_lines[Int(choice) % sample_lines.size]
    plain.add(line + "\n")
    mixed.add(line + ["\n", "\r\n", "\r"][end % 3])
  }

  expect complaint(mixed) == complaint(plain)
  if complaint(plain) == "accepted" { expect parse(mixed) == parse(plain) }
}
