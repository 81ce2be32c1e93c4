// What a caller can say that an object is.

pub type Id = u32

// A place on the plane, in whole units. The y axis points up.
pub data Position { x: i32, y: i32 }

pub type Definition = | free_point(Position)
