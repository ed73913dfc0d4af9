// Reads a file of definitions, such as `E4 = 1 + 240*sigma(3)`. README.md describes the notation.
import big { Integer, Nat }
import scan
import ./classical { Progression }
import ./fractions { Fraction }
import ./series { Sign }

pub type Expression =
  | number(Integer)
  | q
  | root_of_q(Size)
  | earlier(index: Size, sign: Sign, step: Size)  // a definition, at q^step or -q^step
  | list(List<Fraction>)
  | divisor_sum(power: Size, a: List<Fraction>, b: List<Fraction>)
  | infinite_product(Progression)
  | sum(List<Expression>)
  | product(List<Expression>)
  | negated(Expression)
  | inverse(Expression)
  | power(Expression, Size)
  | derivative(Expression)

pub data Definition {
  name: Text,
  expression: Expression,
  is_searched: Bool,  // false for a helper, which begins with `let`
}

const digits = ascii_set("0123456789")
const name_chars = ascii_set_where(c => c is 'a'..='z' | 'A'..='Z' | '0'..='9' | '_')
const reserved: List<Text> = ["q", "n", "D", "let", "prod", "sigma"]

type Parser { input: scan.Scanner, indexes: Map<Text, Size> = Map() }

pub fn parse(text: Str) -> List<Definition> {
  // The scanner only knows LF as the end of a line.
  lines = text.trim_prefix("\u{feff}").replace("\r\n", "\n").replace("\r", "\n")
  var parser = Parser { input: scan.new(lines, scan.Comments { line: "#" }) }
  var definitions = List<Definition>()
  while parser.input.skip_to_token() is not none {
    definition = parser.definition() catch TooDeep(_) {
      fail parser.input.error("this is nested too deeply")
    }

    parser.indexes[definition.name] = definitions.size
    definitions.push(definition)
  }

  if not definitions.any(definition => definition.is_searched) {
    fail parser.input.error("expected a series to search, such as E4 = 1 + 240*sigma(3)")
  }

  definitions
}

// Moves to the next token, and returns its offset.
fn Parser.token_start(edit self) -> Size {
  _ = @input.skip_to_token()
  @input.offset()
}

fn Parser.definition(edit self) -> Definition {
  is_searched = not @input.eat_keyword("let", name_chars)
  start = @token_start()
  name: Text = @input.eat_word(name_chars)
  if name.is_empty() or name[0].is_digit() { fail @input.error_at(start, "expected a name") }
  if reserved.has(name) { fail @input.error_at(start, "the name {name} is reserved") }
  if @indexes.has(name) { fail @input.error_at(start, "{name} is already defined") }

  @input.expect_token("=")
  expression = @sum()
  next = @token_start()
  line_so_far = @input.text[..next].cut_last('\n').1 else @input.text[..next]
  if not @input.is_at_end() and not line_so_far.is_blank() {
    fail @input.error("expected an operator, such as *, or the end of the line")
  }

  Definition { name, expression, is_searched }
}

fn Parser.sum(edit self) -> Expression {
  // This keeps a damaged file from overflowing the stack. The outermost sum has no brackets.
  max_depth 201

  var parts: List<Expression> = [@product()]
  while @sign() is some(sign) { parts.push(signed(sign, @product())) }
  if parts.size == 1 { parts.remove(0) } else { :sum(parts) }
}

fn Parser.sign(edit self) -> Sign? {
  if @input.eat_token("+") { :plus } else if @input.eat_token("-") { :minus } else { none }
}

fn signed(sign: Sign, take expression: Expression) -> Expression {
  if sign is :minus { :negated(expression) } else { expression }
}

fn Parser.product(edit self) -> Expression {
  var factors: List<Expression> = [@factor()]
  loop {
    if @input.eat_token("*") {
      factors.push(@factor())
    } else if @input.eat_token("/") {
      factors.push(:inverse(@factor()))
    } else {
      return if factors.size == 1 { factors.remove(0) } else { :product(factors) }
    }
  }
}

fn Parser.factor(edit self) -> Expression {
  sign = @sign() else :plus
  base = @atom()
  signed(sign, @raised(base))
}

// Reads an exponent for the base, if one follows.
fn Parser.raised(edit self, take base: Expression) -> Expression {
  if not @input.eat_token("^") { return base }

  has_brackets = @input.eat_token("(")
  is_negative = @sign() is some(:minus)
  exponent = @count()
  if has_brackets {
    slash = @token_start()
    if @input.eat_token("/") {
      if base is not :q {
        fail @input.error_at(slash, "only q takes a fractional exponent")
      }

      base = :root_of_q(@positive_count())
    }

    @input.expect_token(")")
  }

  :power(if is_negative { :inverse(base) } else { base }, exponent)
}

fn Parser.atom(edit self) -> Expression {
  if @input.eat_token("(") {
    inner = @sum()
    @input.expect_token(")")
    return inner
  }

  match @input.peek_byte() {
    some('[') => :list(@list())
    some('0'..='9') => :number(@natural().to_integer())
    else => @named()
  }
}

fn Parser.named(edit self) -> Expression {
  start = @token_start()
  name: Text = @input.eat_word(name_chars)
  if name.is_empty() {
    fail @input.error("expected a number, a name, a list or a bracket")
  }

  if name == "q" { return :q }
  if name == "D" or name == "sigma" or name == "prod" {
    @input.expect_token("(")
    call: Expression = match name {
      "D" => :derivative(@sum())
      "sigma" => @divisor_sum()
      else => @infinite_product()
    }

    @input.expect_token(")")
    return call
  }

  index = copy @indexes.get(name) else fail @input.error_at(start, "{name} isn't defined above")
  if not @input.eat_token("(") { return :earlier(index, :plus, 1) }

  sign = @sign() else :plus
  @input.expect_token("q")
  step = if @input.eat_token("^") { @positive_count() } else { 1 }
  @input.expect_token(")")
  :earlier(index, sign, step)
}

fn Parser.divisor_sum(edit self) -> Expression {
  power = @count()
  a = @weights()
  :divisor_sum(power, a, @weights())
}

fn Parser.weights(edit self) -> List<Fraction> {
  if @input.eat_token(",") { @list() } else { [Fraction.whole(Integer.from_int(1))] }
}

// Reads a factor such as `1 - q^n`, `1 + q^(2n-1)` or `1 - q^(5*n)`.
fn Parser.infinite_product(edit self) -> Expression {
  if not @input.eat_token("1") {
    fail @input.error("expected a factor, as in prod(1 - q^n)^24")
  }

  sign = @sign() else fail @input.error("expected + or -")
  @input.expect_token("q")
  @input.expect_token("^")
  if @input.eat_token("n") {
    return :infinite_product(Progression { sign, first: 1, step: 1 })
  }

  start = @token_start()
  if not @input.eat_token("(") {
    fail @input.error("expected n, or an exponent such as (2n-1)")
  }

  var step: Size = 1
  if not @input.eat_token("n") {
    step = @positive_count()
    _ = @input.eat_token("*")
    @input.expect_token("n")
  }

  offset = if @sign() is some(direction) { direction.value * @count() } else { 0 }
  @input.expect_token(")")
  if step + offset < 1 {
    fail @input.error_at(start, "the exponent must be positive at n = 1")
  }

  first = Size.of(step + offset) else fail @input.error_at(start, "this number is too large")
  :infinite_product(Progression { sign, first, step })
}

fn Parser.list(edit self) -> List<Fraction> {
  @input.expect_token("[")
  var entries: List<Fraction> = [@fraction()]
  while @input.eat_token(",") and @input.skip_to_token() != ']' { entries.push(@fraction()) }
  @input.expect_token("]")
  entries
}

fn Parser.fraction(edit self) -> Fraction {
  is_negative = @sign() is some(:minus)
  numerator = Integer.from_sign_and_magnitude(is_negative, @natural())
  if not @input.eat_token("/") { return Fraction.whole(numerator) }

  start = @token_start()
  denominator = @natural()
  if denominator.is_zero() { fail @input.error_at(start, "a denominator can't be 0") }
  Fraction { numerator, denominator }
}

fn Parser.natural(edit self) -> Nat {
  word = @input.eat_word(digits)
  Nat.parse_decimal(word, word.size) else fail @input.error("expected a whole number")
}

fn Parser.count(edit self) -> Size {
  start = @token_start()
  number = @natural().to_integer().to_int()
  if number is some(n) and Size.of(n) is some(count) { return count }
  fail @input.error_at(start, "this number is too large")
}

fn Parser.positive_count(edit self) -> Size {
  start = @token_start()
  count = @count()
  if count == 0 { fail @input.error_at(start, "expected a number above 0") }
  count
}
