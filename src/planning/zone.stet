// The stretches of core that the planner's search works in.
import /src/rock { Window }

// A stretch of depth, which includes its top but not its bottom.
pub data Zone { top: Int, bottom: Int }

pub fn Zone.joined(self, other: Zone) -> Zone {
  Zone { top: min(@top, other.top), bottom: max(@bottom, other.bottom) }
}

pub fn Zone.size(self) -> Int { @bottom - @top }

// All the rock that a cut of this length might cover.
pub fn Zone.reached(window: Window, length: Int) -> Zone {
  Zone { top: window.low, bottom: window.high + length }
}
