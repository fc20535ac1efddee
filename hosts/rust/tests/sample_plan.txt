hero: 218746 pixels wasted per visit
  generate 1170x658 for 360@3x 375@2x 390@3x 393@2.75x 412@2.625x
  generate 1366x768 for 430@3x 1366@1x
  generate 1920x1080 for 768@2x 820@2x 1280@1.5x 1536@1.25x 1920@1x
  original 3200x1800 for 1440@2x 2560@1x
card: 103956 pixels wasted per visit
  generate 552x368 for 768@2x 820@2x 1280@1.5x 1366@1x 1536@1.25x 1920@1x 2560@1x
  generate 998x665 for 360@3x 375@2x 393@2.75x 412@2.625x 1440@2x
  generate 1194x796 for 390@3x 430@3x
  original 2400x1600 for no listed screen
avatar: 672 pixels wasted per visit
  generate 96x96 for 1366@1x 1920@1x 2560@1x
  generate 144x144 for 1280@1.5x 1536@1.25x
  generate 192x192 for 375@2x 768@2x 820@2x 1440@2x
  original 256x256 for 360@3x 390@3x 393@2.75x 412@2.625x 430@3x
photo: 358503 pixels wasted per visit
  generate 552x368
  generate 1170x780
  generate 1920x1280
  as hero: 319062 pixels wasted per visit
    sizes="100vw"
    version 552x368 for no listed screen
    version 1170x780 for 360@3x 375@2x 390@3x 393@2.75x 412@2.625x
    version 1920x1280 for 430@3x 768@2x 820@2x 1280@1.5x 1366@1x 1536@1.25x 1920@1x
    original 3000x2000 for 1440@2x 2560@1x
  as square card: 487962 pixels wasted per visit
    sizes="(max-width: 767px) calc(max(100vw - 32px, 0px) * 3 / 2), calc(max(min(100vw, 1200px) - 96px, 0px) * 3 / 2 / 3)"
    version 552x368 for 1366@1x 1920@1x 2560@1x
    version 1170x780 for 375@2x 768@2x 820@2x 1280@1.5x 1440@2x 1536@1.25x
    version 1920x1280 for 360@3x 390@3x 393@2.75x 412@2.625x 430@3x
    original 3000x2000 for no listed screen
  as thumbnail: 170538 pixels wasted per visit
    sizes="(max-width: 767px) 0px, 160px"
    version 552x368 for 360@3x 375@2x 390@3x 393@2.75x 412@2.625x 430@3x 768@2x 820@2x 1280@1.5x 1366@1x 1440@2x 1536@1.25x 1920@1x 2560@1x
    version 1170x780 for no listed screen
    version 1920x1280 for no listed screen
    original 3000x2000 for no listed screen
