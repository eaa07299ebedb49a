// zeta-zeros FROM TO [--digits N] [--brackets] [--step H] [--max-bits N]
import cli
import io
import ./height { Height }
import ./ladder { Bits }
import ./listing { text_of, texts_join }
import ./search { Digits, Request, Search, max_height }

// Finds zeros 1/2 + it of the Riemann zeta function with FROM < t < TO, and prints the proven
// digits of each t. It can miss zeros that are close together.
data Options {
  from: Height,
  to: Height,
  digits: Digits = 30,  // decimal places to establish
  brackets: Bool,       // also print each bracket's ends, and the signs of Hardy's Z there
  step: Height?,        // how far apart to sample (default: a sixth of the mean gap between zeros)
  max_bits: Bits?,      // never raise the precision above N bits (default: 4 times what's needed)
}
  where not from.is_above(to), "FROM is above TO",
    not to.is_above(Height.whole(max_height)), "TO is above 100000000",
    not (step is some(size) and size.units.is_zero()), "--step must be above 0"

Options is cli.Cli {
  from as "FROM",
  to as "TO",
  digits as "-d --digits N",
  brackets as "-b --brackets",
  step as "--step H",
  max_bits as "--max-bits N"
}

// Nothing here counts the zeros that exist, so every summary says that there may be more.
fn summary(options: Options, search: Search) -> Text {
  claim result.ends_with(" The scan may have missed some.")

  found = search.zero_count.with_noun("zero", "zeros")
  count = search.undecided_count
  undecided = if count == 0 {
    ""
  } else {
    ", and left {count.with_noun("point", "points")} undecided"
  }

  "Found {found} from {options.from} to {options.to}{undecided}. The scan may have missed some."
}

// Prints all the search's lines as they come, and nothing else.
fn print_all(edit search: Search) fails io.Error {
  proved require search.listed == []
  claim search.request == old search.request
  claim if succeeds { io.printed() == text_of(search.listed, search.style) }
  claim if succeeds { search.is_finished() }

  while not search.is_finished() {
    invariant io.printed() == text_of(search.listed, search.style)

    spec earlier = search.listed
    lines = search.next_lines()
    proof texts_join(earlier, lines.entries, search.style)
    io.with_stdout(print => print(lines.text))
  }
}

fn main() -> u8 {
  claim never uses Stdout except [print_all, cli.read, cli.report]

  options = cli.read<Options>("zeta-zeros") catch e { return cli.report(e) }
  var search = Search(Request {
    from: options.from,
    to: options.to,
    digits: options.digits,
    step: options.step,
    max_bits: options.max_bits,
    shows_brackets: options.brackets,
  })

  print_all(edit search) catch e {
    return io.report(3, "zeta-zeros: the output is incomplete: {e}")
  }

  io.print_error(summary(options, search))
  if search.undecided_count == 0 { 0 } else { 1 }
}
