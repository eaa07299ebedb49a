// zeta-zeros FROM TO [--digits N] [--brackets] [--end-digits P] [--step H] [--max-bits N]
// zeta-zeros T [--before N] [--after N] [--skip K], with the same options
import cli
import io
import ./height { Height, max_height }
import ./ladder { Bits }
import ./nearest { Nearest }
import ./output { print_as_listed, print_lines, print_shortened }
import ./search { Request, Search }
import ./settings { PlaceCount, Settings }
import ./style { Ends }

type Count = Int where 1 <= it <= 1_000_000_000
type Skip = Int where 0 <= it <= 1_000_000_000

// Finds zeros 1/2 + it of the Riemann zeta function with FROM < t < TO, and prints the proven
// digits of each t. It can miss zeros that are close together.
//
// Give one height T in place of FROM and TO, with --after or --before or both, to list the nearest
// zeros that the scan finds, in rising order. A missed zero shifts the count. Each bracket counts
// as one zero, and an undecided point as none. Either end of the summary's range can be the next
// run's T.
//
// With --end-digits, each end of a bracket is rounded outward to P places, and its sign is proven
// there. An end gets more places if it needs them to keep its sign, or to stay clear of the next
// bracket, T and the ends of the summary's range. A line with an undecided point keeps its ends.
//
// If T, FROM or TO is undecided, the scan also samples a thousandth of a step away. The exit code
// is 1 if a point was undecided, 2 for a wrong command line, 3 if output was lost, and otherwise 4
// if a side reached 0 or 100000000 with fewer than asked for.
data Options {
  from: Height,
  to: Height?,
  after: Count?,  // list the N nearest zeros above T
  before: Count?,  // list the N nearest zeros below T
  skip: Skip?,  // first pass over the K nearest (needs exactly one of --after and --before)
  digits: PlaceCount = 30,  // decimal places to establish
  brackets: Bool,  // also print each bracket's ends, and the signs of Hardy's Z there
  end_digits: PlaceCount?,  // shorten those ends to P decimal places (turns on --brackets)
  step: Height?,  // how far apart to sample (default: a sixth of the mean gap between zeros)
  max_bits: Bits?,  // never raise the precision above N bits (default: 4 times what's needed)
}
  where not (to is some(end) and from.is_above(end)), "FROM is above TO",
    not (to is some(end) and end.is_above(Height.whole(max_height))), "TO is above 100000000",
    not from.is_above(Height.whole(max_height)), "T is above 100000000",
    to is not none or after is not none or before is not none, "give TO, --after or --before",
    to is none or (after is none and before is none and skip is none),
    "--after, --before and --skip go with one height, not two",
    skip is none or after is none or before is none,
    "--skip goes with just one of --after and --before",
    not (step is some(size) and size.units.is_zero()), "--step must be above 0"

Options is cli.Cli {
  from as "FROM",
  to as "TO",
  after as "--after N",
  before as "--before N",
  skip as "--skip K",
  digits as "-d --digits N",
  brackets as "-b --brackets",
  end_digits as "--end-digits P",
  step as "--step H",
  max_bits as "--max-bits N"
}

fn Options.settings(self) -> Settings {
  Settings { digits: @digits, step: @step, max_bits: @max_bits, ends: @ends() }
}

fn Options.ends(self) -> Ends {
  if @end_digits is some(places) { :short(places) } else if @brackets { :full } else { :hidden }
}

// Nothing here counts the zeros that exist, so every summary says that there may be more.
fn summary(from: Height, to: Height, zero_count: Size, undecided_count: Size) -> Text {
  claim result.ends_with(" The scan may have missed some.")

  found = zero_count.with_noun("zero", "zeros")
  undecided = if undecided_count == 0 {
    ""
  } else {
    ", and left {undecided_count.with_noun("point", "points")} undecided"
  }

  "Found {found} from {from} to {to}{undecided}. The scan may have missed some."
}

fn list_range(options: Options, to: Height) -> u8 {
  var search = Search(Request { from: options.from, to, settings: options.settings() })
  print_lines(edit search)
  io.print_error(summary(options.from, to, search.zero_count, search.undecided_count))
  if search.undecided_count == 0 { 0 } else { 1 }
}

fn list_nearest(options: Options) -> u8 {
  var search = Nearest(nearest.Request {
    height: options.from,
    before: options.before else 0,
    after: options.after else 0,
    skip: options.skip else 0,
    settings: options.settings(),
  })

  print_lines(edit search)
  if search.below.is_short() {
    io.print_error("The scan reached 0 with fewer than asked for.")
  }

  if search.above.is_short() {
    io.print_error("The scan reached {max_height} with fewer than asked for.")
  }

  (from, to) = search.range()
  io.print_error(summary(from, to, search.zero_count, search.undecided_count))
  is_short = search.below.is_short() or search.above.is_short()
  if search.undecided_count > 0 { 1 } else if is_short { 4 } else { 0 }
}

fn main() -> u8 {
  claim never uses Stdout except [print_as_listed, print_shortened, cli.read, cli.report]

  options = cli.read<Options>("zeta-zeros") catch e { return cli.report(e) }
  (if options.to is some(to) { list_range(options, to) } else { list_nearest(options) }) catch e {
    io.report(3, "zeta-zeros: the output is incomplete: {e}")
  }
}
