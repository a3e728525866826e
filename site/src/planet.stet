// The parts of the globe that never change.
import ./leaps { pitch_count }
import ./stage { globe_radius }

const sea_radius = 152.0

const continents: List<Text> = [
  "M-128-62 C-112-104-78-128-44-126-20-124-34-102-18-92 0-80-22-62-42-66-62-70-58-44-76-34-92-26-84 2-104 6-126 10-140-30-128-62Z",
  "M30-118 C56-136 98-110 118-78 134-52 146-20 128-8 112 2 106-26 90-22 72-18 84 14 64 12 44 10 56-30 48-50 40-70 8-100 30-118Z",
  "M-62 62 C-44 46-24 70-2 66 22 62 34 82 22 102 12 118 16 140-12 142-42 144-44 116-62 104-78 94-76 74-62 62Z",
  "M76 74 C88 60 112 56 116 70 120 86 98 110 82 108 68 106 66 86 76 74Z",
  "M-118 50 C-110 42-98 48-98 58-98 70-108 76-114 70-120 64-123 56-118 50Z",
]

pub view Planet() {
  <defs>
    <radialGradient id="air">
      <stop offset="0.66" stop-color="#58b4ff" stop-opacity="0.34"/>
      <stop offset="1" stop-color="#58b4ff" stop-opacity="0"/>
    </radialGradient>
    <radialGradient id="sea" cx="0.36" cy="0.3" r="0.8">
      <stop offset="0" stop-color="#2773a8"/>
      <stop offset="1" stop-color="#123566"/>
    </radialGradient>
    <radialGradient id="dusk" cx="0.4" cy="0.36" r="0.68">
      <stop offset="0.5" stop-color="#070b24" stop-opacity="0"/>
      <stop offset="1" stop-color="#070b24" stop-opacity="0.62"/>
    </radialGradient>
  </defs>
  <circle r="270" fill="url(#air)"/>
  <circle r={globe_radius} fill="#16204a" stroke="#f3e7c9" stroke-width="2.5"/>
  <circle r={sea_radius} fill="url(#sea)"/>
  for outline in continents { <path d={outline} fill="#3a9a8a" opacity="0.62"/> }
  <g fill="none" stroke="#d6ecff" stroke-opacity="0.14">
    for radius in [58, 107, 140] { <circle r={radius}/> }
    for pitch in 0..pitch_count {
      <path d="M0-58 V{-sea_radius}" transform="rotate({stage.angle_of(pitch)})"/>
    }
  </g>
  <circle r={sea_radius} fill="url(#dusk)" stroke="#f3e7c9" stroke-opacity="0.45"/>
}
