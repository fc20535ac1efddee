// What the search chooses from. shortlist.stet finds these, and search.stet picks the best.

pub type Count = Int where it >= 0

// A width that a file might have.
pub data Candidate {
  width: u32,
  area: Count,
  visits: Count,            // All the visits that it's wide enough for.
  required_below: u32 = 0,  // The widest required width that's narrower than it, or 0 if none is.
}

// Whether `narrower` can be the file just below `wider`, with no required width left out between.
pub fn may_adjoin(narrower: Candidate, wider: Candidate) -> Bool {
  narrower.width >= wider.required_below
}
