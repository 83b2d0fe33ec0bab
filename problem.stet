// Why a call is refused. A call that's refused has changed nothing.
pub type Problem =
  | uneven_tracks
  | bad_spacing
  // This has the mark's index.
  | bad_mark(Size)
  | straightedge_too_short
  | wrong_buffer_size
  | bad_depths
  | bad_merge_distance
  | bad_patch_width
  | bad_load
  | too_large
  | bad_danger_depth

// Says what's wrong, in words for the user. The text is a constant, with no zero byte after it.
export fn Problem.message(self) -> Str {
  match self {
    :uneven_tracks => "the two tracks have different numbers of stations"
    :bad_spacing => "the spacing must be positive"
    :bad_mark(_) => "a mark is backward, or isn't wholly on the road"
    :straightedge_too_short => "the straightedge must be at least twice as long as the spacing"
    :wrong_buffer_size => "the buffer must have exactly one item for each station"
    :bad_depths => "the tolerance must be at least 0, and below the least depth"
    :bad_merge_distance => "the merging distance can't be negative"
    :bad_patch_width => "the patch width must be positive"
    :bad_load => "the number of bags can't be negative, and a bag's volume must be positive"
    :too_large => "a volume or a usefulness doesn't fit in 64 bits, so check the heights and units"
    :bad_danger_depth => "the danger depth must be 0, or no less than the least depth"
  }
}
