// A tick as it's aimed on the paper, before anything shortens it.
import ./paper { Pixels }

// The direction has a length of 1, and the tick's length is in pixels.
pub data Tick {
  start: Pixels,
  direction: Pixels,
  length: F64,

  // A ramp or a label lies right behind its start, so its ink may begin further out.
  is_set_back: Bool = false,

  // The pixels of its length that such an outline covers. It's drawn from there on.
  covered: u16 = 0,

  // Which of the layout's lists has the mounds and pits that it stops at, if there are any. Ticks
  // share those lists, since a survey may have millions of ticks.
  stop_list: u32? = none,
}

pub fn Tick.head(self) -> Pixels { @start + @direction * F64(@covered) }

pub spec fn Tick.is_aimed_like(self, other: Tick) -> Bool {
  identical(@start, other.start)
    and identical(@direction, other.direction)
    and identical(@length, other.length)
}
