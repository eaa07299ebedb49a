// Heights that several modules' tests share.
import big { Integer }
import ./height { Height }

// From mpmath. Z rises there.
pub const first_zero =
  "14.13472514173469379045725198356247027078425711569924317568556746014996342980925676"
    + "49490103931715610127792029715487974367661426914698822545825053632394471377804133"
    + "812372059705496219558658602005555667258360107737002054109826"

pub fn height_of(text: Str) -> Height { Height.read(text) else panic("{text} isn't a height") }

pub fn decimal(units: Size, places: Size) -> Height {
  Height { units: Integer.from_int(units), places }
}
