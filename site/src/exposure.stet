// The long exposure. Every ember leaves a streak that soon fades, but the whole path of one that
// lands alive in a cold grill is kept for the rest of the evening.
import shading { Vec2 }
import ./clock { tick_seconds }
import ./row

pub const ticks_per_stroke = 3
pub const stroke_seconds: F32 = F32(ticks_per_stroke) * tick_seconds
pub const fading_seconds: F32 = 1.5

// A short piece of a path, with the ember's heat and size there. `time` is when it was flown, or
// for a path that's kept, when the ember landed.
pub data Stroke { from: Vec2, to: Vec2, heat: F32, size: F32, time: F32 }

// `kept` can't grow forever, since each path costs a grill some of its charcoal.
pub type Exposure { pub readonly fading: List<Stroke> = [], pub readonly kept: List<Stroke> = [] }
  // No kept arc begins in mid-air.
  claim every k, stroke in @kept { joins_on(@kept, k) or row.is_on_coals(stroke.from) }
  // What's kept stays, and only `keep` adds to it.
  claim every method except [keep] { identical(@kept, old @kept) }

// Whether all that was kept earlier is still here, just as it was.
pub spec fn Exposure.still_keeps(self, earlier: Exposure) -> Bool {
  @kept.size >= earlier.kept.size
    and every k, stroke in earlier.kept { identical(@kept[k], stroke) }
}

// Whether stroke k begins just where the one before it ends.
spec fn joins_on(strokes: [Stroke], k: Int) -> Bool {
  0 < k < strokes.size and identical(strokes[k].from, strokes[k - 1].to)
}

// Whether the path runs without a break from a grill's coals to `end`.
pub spec fn leads_from_coals(path: [Stroke], end: Vec2) -> Bool {
  if path.is_empty() { return row.is_on_coals(end) }
  row.is_on_coals(path[0].from)
    and identical(path[path.size - 1].to, end)
    and every k in 1..path.size { joins_on(path, k) }
}

pub fn Exposure.new() -> Exposure { Exposure {} }

pub fn Exposure.fade(edit self, now: F32) {
  @fading.remove_range(0, @fading.partition_point(stroke => stroke.time < now - fading_seconds))
}

pub fn Exposure.streak(edit self, stroke: Stroke) { @fading.push(stroke) }

pub fn Exposure.keep(edit self, path: [Stroke], now: F32) {
  proved require path.last() is some(last) and leads_from_coals(path, last.to)
  claim identical(@kept, old @kept + path.map(stroke => Stroke { ..stroke, time: now }))

  for stroke in path { @kept.push(Stroke { ..stroke, time: now }) }
}
