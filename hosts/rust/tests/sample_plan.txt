hero: 218746 pixels wasted per visit
  generate 1170x658 for 360@3x 375@2x 390@3x 393@2.75x 412@2.625x
  generate 1366x768 for 430@3x 1366@1x
  generate 1920x1080 for 768@2x 820@2x 1280@1.5x 1536@1.25x 1920@1x
  original 3200x1800 for 1440@2x 2560@1x
card: 103956 pixels wasted per visit
  generate 552x368 for 768@2x 820@2x 1280@1.5x 1366@1x 1536@1.25x 1920@1x 2560@1x
  generate 998x665 for 360@3x 375@2x 393@2.75x 412@2.625x 1440@2x
  generate 1194x796 for 390@3x 430@3x
  original 2400x1600 for no listed screen
avatar: 672 pixels wasted per visit
  generate 96x96 for 1366@1x 1920@1x 2560@1x
  generate 144x144 for 1280@1.5x 1536@1.25x
  generate 192x192 for 375@2x 768@2x 820@2x 1440@2x
  original 256x256 for 360@3x 390@3x 393@2.75x 412@2.625x 430@3x
