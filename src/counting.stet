// Totals over a whole input, which may be of any length.
must only panic explicitly

pub inline fn plus(count: Size, more: Size) -> Size { Size.of(count + more) else too_long() }

pub fn too_long() -> never { panic("the input is too long to count") }
