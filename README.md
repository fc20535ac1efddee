# srcset

A library that chooses which widths of each website picture to generate, so that visitors download
the fewest pixels that they don't need. It's written in Stet and called from Rust.
