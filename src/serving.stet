// Which of a product's publications the feed serves.
import ./records

// `loaded_at` is none for one that was loaded before those times were kept.
pub data Served { at: Moment, loaded_at: Moment? }

// Whether a batch's latest new publication takes this one's place. One that was loaded before its
// own time came from a fast clock, so its load is the better guess at when it was issued.
pub fn Served.gives_way_to(self, new_at: Moment, now: Moment) -> Bool {
  // Nothing is hidden by what was loaded before it was issued.
  claim if @loaded_at is some(loaded) and loaded <= new_at and new_at != @at { result }
  claim if new_at > @at { result }

  // Nor by what's older on both clocks.
  claim if new_at < @at and @loaded_at is some(loaded) and loaded - new_at >= 1s { not result }

  // If its time is still ahead, it was loaded early, and this is the earliest that could have been.
  loaded = @loaded_at else if now < @at { @at - records.max_clock_skew } else { @at }
  new_at > @at or (loaded < @at and new_at >= loaded.round_down(1s))
}
