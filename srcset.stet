// Chooses which widths of each picture to generate, so that visitors waste the fewest pixels.

import ./delivery
