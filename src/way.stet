// Which way along the heights a search walks, or the end of a bracket is rounded.

pub type Way = down | up
