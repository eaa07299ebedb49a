// Heights in binary fixed point, which is how guesses at zeros get from one stage to the next.
import big { Integer }
import ./ball { floor_div }

// They have this many bits after the point.
pub const height_bits = 95

// Takes a height in units of 1 / scale, and rounds it down.
pub fn to_binary(height: Integer, scale: Integer) -> i128 {
  floor_div(height.shl(height_bits), scale).to_i128() else panic("the height is modest")
}

// Gives a height in units of 1 / scale, rounded down.
pub fn from_binary(height: i128, scale: Integer) -> Integer {
  Integer.from_i128(height).mul(scale).shr(height_bits)
}

pub inline fn binary_of_whole(height: Size) -> i128 { i128(height) << height_bits }

pub inline fn whole_of_binary(height: i128) -> Int { Int(height >> height_bits) }
