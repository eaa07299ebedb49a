// One window as a curve, for the few heights that are looked at singly.
import big { Integer }
import ./ball { Ball }
import ./bracket { Curve }
import ./compact { scalar_of }
import ./ladder { accuracy_for }
import ./lanes { word_bits }
import ./newton { Tangent }
import ./windows { Estimate, Windows }

// Heights are in units of 1 / scale, and have to be in the window. The tangents give some signs
// that the window can't.
pub data View { windows: read Windows, window: Size, scale: read Integer, tangents: [Tangent] = [] }

const bits = 3 * word_bits + 16

// One word is more accurate than this, at all but the greatest heights.
const accuracy_of_a_word = 24

pub View is Curve {
  fn enclose(self, height: Integer, step_bits: Int) -> Ball {
    (top, bottom) = @ratio(height)
    u = scalar_of<3>(Ball.ratio(top, bottom, bits)).spread<3>()
    if u.words[0][0].abs() > 1.0 { panic("the height is outside its window") }

    direction = @windows.direction(@window, u.floats())
    if accuracy_for(@scale, step_bits) <= accuracy_of_a_word {
      rough = ball_of(@windows.estimate(@window, u.resized<1>(), direction))
      if rough.sign() is not none { return rough }
    }

    var value = ball_of(@windows.estimate(@window, u, direction))
    for tangent in @tangents {
      if value.sign() is none { value = tangent.enclose(height, step_bits) }
    }

    value
  }
}

// A height's position, as the nearest float.
pub fn View.position(self, height: Integer) -> F64 {
  (top, bottom) = @ratio(height)
  top.divide_to_float(bottom) else panic("the position is finite")
}

fn View.ratio(self, height: Integer) -> (Integer, Integer) {
  offset = height.sub(@scale.mul_int(@windows.centre(@window)))
  (offset.shl(3), @scale.mul_int(@windows.shape.eighths))
}

// One lane. Each conversion loses less than a unit.
pub fn ball_of(estimate: Estimate, lane: Int = 0) -> Ball {
  Ball(units_of(estimate.values[lane]), units_of(estimate.errors[lane]).add_int(2), bits)
}

fn units_of(x: F64) -> Integer {
  Integer.from_float(x.ldexp(bits).trunc()) else panic("an estimate is finite")
}
