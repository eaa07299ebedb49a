// One zero that the scan has found, for a search that counts them and may stop at any.
import big { Integer }
import ./bracket { Bracket }
import ./finding { Span }
import ./listing { Listing }
import ./newton { Rough }
import ./style { Style }

// Only a zero that's cheap to narrow has its line yet, since the search may not want it.
pub type Progress = ready(Listing) | for_newton(Rough) | for_ladder(Bracket)

// `from` and `to` are the samples on either side of the zero. They have proven signs, and are the
// same however many digits were asked for.
pub type Single {
  pub readonly from: Integer,
  pub readonly to: Integer,
  pub readonly progress: Progress,
}
  claim @from.value() < @to.value()
  claim match @progress {
    :ready(line) => line.zero_count == 1 and @is_around(line)
    :for_newton(rough) => rough.bracket.is_between(@from.value(), @to.value())
    :for_ladder(bracket) => bracket.is_between(@from.value(), @to.value())
  }

pub spec fn Single.is_around(self, line: Listing) -> Bool {
  @from.value() <= line.from.value() and line.to.value() <= @to.value()
}

pub Single is Span {
  fn from(self) -> read Integer { @from }
  fn to(self) -> read Integer { @to }

  spec fn has_style(self, style: Style) -> Bool {
    if @progress is :ready(line) { line.style == style } else { true }
  }
}

// It's none unless the line is between the samples. Only floats have put it there so far.
pub fn Single.of_line(take from: Integer, take to: Integer, take line: Listing) -> Single? {
  require line.zero_count == 1, from.compare(to) < 0

  if from.compare(line.from) > 0 or line.to.compare(to) > 0 { return none }
  Single { from, to, progress: :ready(line) }
}

pub fn Single.of_rough(take rough: Rough) -> Single {
  (from, to) = (copy rough.bracket.low.height, copy rough.bracket.high.height)
  Single { from, to, progress: :for_newton(rough) }
}

pub fn Single.of_bracket(take bracket: Bracket) -> Single {
  (from, to) = (copy bracket.low.height, copy bracket.high.height)
  Single { from, to, progress: :for_ladder(bracket) }
}

pub fn Single.rough(self) -> Rough? {
  if @progress is :for_newton(rough) { rough } else { none }
}

pub fn Single.plain(self) -> Bracket? {
  if @progress is :for_ladder(bracket) { bracket } else { none }
}
