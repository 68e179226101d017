// Where the link damaged a stream. A position is how many bits the line had delivered before the
// frame in question, since the receiver was new or last finished.

import ./plain { Notice }

pub type Report = jump(Jump) | damage(Damage)

// A frame's number was this many frames past the expected one, or before it if that's negative.
pub data Jump { position: Int, frames: i32 }

// A lane or its frame's number failed its check. The lane still gave this many bits.
pub data Damage { position: Int, bits: Int }

internal spec fn Report.notice(self) -> Notice {
  match self {
    :jump(jump) => Notice { is_jump: true, position: jump.position, size: jump.frames }
    :damage(damage) => Notice { is_jump: false, position: damage.position, size: damage.bits }
  }
}

// Reports as claims see them.
pub spec fn notices_of(reports: [Report]) -> [Notice] {
  opaque

  claim result.size == reports.size
  claim every at, report in reports { result[at] == report.notice() }

  reports.map(report => report.notice())
}

pub proof fn reports_are_equal_if_their_notices_are(first: [Report], second: [Report]) {
  claim (first == second) == (notices_of(first) == notices_of(second))
}
