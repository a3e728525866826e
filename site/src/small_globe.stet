// On a narrow screen the globe scrolls out of sight, so this one stays beside Play. Its children
// are drawn large for its size, and it can't be dragged.
import ./figure { Figure }
import ./player
import ./stage

const radius = 70.0

pub view SmallGlobe() {
  live poses =
    List.filled_by(player.places.size, child => stage.pose(player.places, child, player.flight))

  <svg class="small-globe" viewBox="-150 -150 300 300" aria-hidden="true">
    <circle r={radius}/>
    <polygon points={stage.polygon(@poses.map(pose => pose.angle), radius)}/>
    for child, pose in @poses key child {
      // On so short an equator, children who share a pitch need more degrees between them.
      <g
        class="small-child"
        transform="rotate({(pose.angle + 2.0 * pose.aside).to_fixed(1)}) translate(0 {(-radius - 0.4 * pose.height).to_fixed(1)})"
      >
        <Figure child={child} stretch={pose.stretch} crouch={pose.crouch}/>
      </g>
    }
  </svg>
}
