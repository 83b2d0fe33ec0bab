// Why a call is refused. A call that's refused has changed nothing.
pub type Problem =
  // The two tracks have different numbers of stations.
  | uneven_tracks
  // The spacing isn't positive.
  | bad_spacing
  // The mark at this index is backward, or isn't wholly on the road.
  | bad_mark(Size)
  // The straightedge covers fewer than three stations, so it could never show a gap.
  | straightedge_too_short
  // The buffer doesn't have exactly one item for each station.
  | wrong_buffer_size
