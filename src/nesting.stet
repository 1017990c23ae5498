// Checks that any two frames are one after the other, or one inside the other.
import ./frames { Frame }

pub table Reason | explanation: Str {
  overlap        | "frames partly overlap"
  side_by_side   | "frames are side by side, so neither comes first"
  across_divider | "a frame partly overlaps a branch of another"
}

// `first` and `second` are indexes of frames.
pub data Clash { first: Int, second: Int, reason: Reason }

spec fn is_inside(inner: Frame, outer: Frame) -> Bool {
  outer.top < inner.top
    and inner.bottom < outer.bottom
    and outer.left < inner.left
    and inner.right < outer.right
    and every row in outer.dividers { row < inner.top or inner.bottom < row }
}

// One frame is wholly above the other, or wholly inside one of its branches.
pub spec fn fit_together(a: Frame, b: Frame) -> Bool {
  a.bottom < b.top or b.bottom < a.top or is_inside(a, b) or is_inside(b, a)
}

// `later` begins on one of the rows of `earlier`.
fn clash_between(earlier: Frame, later: Frame) -> Reason? {
  if earlier.right < later.left or later.right < earlier.left { return :side_by_side }

  has_room_across = earlier.left < later.left and later.right < earlier.right
  has_room_down = earlier.top < later.top and later.bottom < earlier.bottom
  if not (has_room_across and has_room_down) { return :overlap }
  if earlier.dividers.any(row => later.top <= row <= later.bottom) { return :across_divider }
  none
}

pub fn find_clash(frames: [Frame]) -> Clash? {
  require every index in 1..frames.size { frames[index - 1].top <= frames[index].top }

  claim if result is some(clash) {
    0 <= clash.first < clash.second < frames.size
      and not fit_together(frames[clash.first], frames[clash.second])
  }

  claim if result is none {
    every a in 0..frames.size {
      every b in a + 1..frames.size { fit_together(frames[a], frames[b]) }
    }
  }

  for first, earlier in frames {
    for second in first + 1..frames.size {
      if earlier.bottom < frames[second].top { break }  // The rest are below it too.
      if clash_between(earlier, frames[second]) is some(reason) {
        return Clash { first, second, reason }
      }
    }
  }

  none
}
