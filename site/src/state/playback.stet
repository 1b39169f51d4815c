// How far the parade has come.

pub var progress = 0.0

pub fn jump_to(place: Int) { @progress = F64(place) }
