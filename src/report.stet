// Where the link damaged a stream. A position is how many bits the line had delivered before the
// frame in question, since the receiver was new or last finished.

pub type Report = jump(Jump) | damage(Damage)

// A frame's number was this many frames past the expected one, or before it if that's negative.
pub data Jump { position: Int, frames: i32 }

// A lane or its frame's number failed its check. The lane still gave this many bits.
pub data Damage { position: Int, bits: Int }
