// The three kinds of detail in which a sweep can give its zeros.
import big { Integer }
import ./cell { Cell }
import ./crossings { Crossings }
import ./finding { Span }
import ./finisher { Finisher, Zeros }
import ./listing { Listing }
import ./single { Single }
import ./style { Style }

pub trait Detail: Span {
  // What a slice's crossings come to. It's none if exact numbers don't bear out the floats.
  of_slice(crossings: Crossings, finisher: Finisher) -> List<Self>?
    claim if result is some(all) {
      every found in all { found.has_style(finisher.style) }
    }
}

// A range prints all its zeros, so those that `pin` settles one after another share a listing.
pub Zeros is Detail {
  fn of_slice(crossings: Crossings, finisher: Finisher) -> List<Zeros>? {
    style = finisher.style
    var all = List<Zeros>(), cells = List<Cell>()
    cells.reserve(crossings.count())
    for i, pinned in crossings.pinned(style.digits) {
      if pinned.cell is some(cell) {
        cells.push(cell)
        continue
      }

      if not cells.is_empty() { all.push(:lines(try Listing.of_cells(style, cells))) }
      cells.clear()
      all.push(finisher.finish(crossings.view, try crossings.bracket(i), pinned.guess))
    }

    if not cells.is_empty() { all.push(:lines(try Listing.of_cells(style, cells))) }
    all
  }
}

// A search that counts its zeros may stop at any, so it needs each by itself.
pub Single is Detail {
  fn of_slice(crossings: Crossings, finisher: Finisher) -> List<Single>? {
    style = finisher.style
    var all = List<Single>()
    all.reserve(crossings.count())
    for i, pinned in crossings.pinned(style.digits) {
      invariant every found in all { found.has_style(style) }

      zero: Zeros = if pinned.cell is some(cell) {
        :lines(try Listing.of_cells(style, [cell]))
      } else {
        finisher.finish(crossings.view, try crossings.bracket(i), pinned.guess)
      }

      match take zero {
        :lines(line) => {
          (from, to) = crossings.heights(i)
          all.push(try Single.of_line(from, to, line))
        }
        :rough(rough) => all.push(Single.of_rough(rough.value))
      }
    }

    all
  }
}

// Where it's sure to skip them, it only needs how many zeros there are from one sample to another.
pub data Tally { from: Integer, to: Integer, count: Size }

pub Tally is Span, Detail {
  fn from(self) -> read Integer { @from }
  fn to(self) -> read Integer { @to }
  spec fn has_style(self, _style: Style) -> Bool { true }

  fn of_slice(crossings: Crossings, _finisher: Finisher) -> List<Tally>? {
    (grid, slice) = (crossings.grid, crossings.slice)
    [
      Tally {
        from: grid.height(slice.first),
        to: grid.height(slice.last),
        count: crossings.count(),
      },
    ]
  }
}
