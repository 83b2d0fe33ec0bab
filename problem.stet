// Why a call is refused. A call that's refused has changed nothing.
pub type Problem =
  // The two tracks have different numbers of stations.
  | uneven_tracks
  // The spacing isn't positive.
  | bad_spacing
  // The mark at this index is backward, or isn't wholly on the road.
  | bad_mark(Size)
  // The straightedge covers fewer than three stations, so it could never show a gap.
  | straightedge_too_short
  // The buffer doesn't have exactly one item for each station.
  | wrong_buffer_size
  // The tolerance is negative, or the least depth isn't above it.
  | bad_depths
  // The merging distance is negative.
  | bad_merge_distance
  // The patch width isn't positive.
  | bad_patch_width
  // The number of bags is negative, or a bag's volume isn't positive.
  | bad_load
  // A volume or a usefulness doesn't fit in 64 bits, which takes dips far deeper than any road's.
  | too_large
