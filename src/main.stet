// identities [FILE] [--degree N] [--terms N] [--digits N] [--prime P] [--brief]
import cli
import io
import system
import ./budget
import ./equations
import ./field { Field, is_prime, prime_limit }
import ./report
import ./search { Request }

// Each product needs a term, so this limits the degree too.
type Positive = Int where 1 <= it <= budget.most_terms

// There are enough primes to reconstruct this many digits.
type Digits = Int where 1 <= it <= 1_000_000

type Prime = Int
  where 1_000_000 <= it < prime_limit and is_prime(it), "must be a prime from 1,000,000 up to 2^23"

// Finds polynomial identities among the power series that FILE, or standard input, defines.
data Options {
  file: cli.FileOrDash?,
  degree: Positive = 3,  // try products of up to N series
  terms: Positive?,      // check to exactly O(q^N), instead of choosing
  digits: Digits = 100,  // allow numerators and denominators of up to N digits
  prime: Prime?,         // check modulo the prime P, from 1,000,000 up to 2^23
  brief: Bool,           // leave out the closing comments
}

Options is cli.Cli {
  file as "FILE", degree as "-d --degree", terms as "-t --terms", prime as "--prime P"
}

const refused = 1
const bad_input = 2
const lost_output = 3

// Prints the message on standard error, with any control characters escaped, and returns the code.
fn complain(exit_code: u8, message: Str) -> u8 {
  io.report(exit_code, "identities: {system.unquoted_line(message)}")
}

fn read_input(file: cli.FileOrDash?) -> List<u8> { io.reader_or_stdin(file?.path()).read_all() }

fn main() -> u8 {
  // No result is printed until a check modulo a fresh prime has passed.
  claim before io.with_stdout(_) { equations.check returned _ }

  // It prints just what `run` returned for this input and these options, and nothing if that fails.
  claim every report.run(_, _, _) returned output {
    if result == 0 { io.printed() == output } else { result == lost_output }
  }

  claim if result == 0 { report.run returned _ or cli.read<Options> failed _ }  // as --help does
  claim report.run never failed or (result != 0 and io.printed() == "")
  claim before report.run(text, request, is_brief) {
    any cli.read<Options>(_, _, _, _, _) returned options {
      any read_input(file) returned input {
        file == options.file
          and text.bytes == input
          and request.degree == options.degree
          and request.terms == options.terms
          and request.digits == options.digits
          and request.prime?.prime == options.prime
          and is_brief == options.brief
      }
    }
  }

  options = cli.read<Options>("identities") catch e { return cli.report(e) }
  input = read_input(options.file) catch e { return complain(bad_input, "{e}") }
  text = input.utf8() else return complain(bad_input, "the input isn't UTF-8 text")
  request = Request {
    degree: options.degree,
    terms: options.terms,
    digits: options.digits,
    prime: options.prime.map(prime => Field(prime)),
  }

  output = report.run(text, request, options.brief) catch failure {
    return match failure {
      :invalid(message) => complain(bad_input, message)
      :refused(message) => complain(refused, message)
    }
  }

  io.with_stdout(add => add(output)) catch e {
    return complain(lost_output, "the output is incomplete: {e}")
  }

  0
}
