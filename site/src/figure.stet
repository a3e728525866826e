// A child, drawn upright with their feet at the origin.
import ./leaps { Child }
import ./names

// Each child has their own hair, so that color isn't the only way to tell them apart.
const hairstyles: List<Text> = [
  "M-11-46 C-13-54-9-57-7-57 L-7-62-2-58 1-64 4-58 9-61 9-55 Q13-52 11-46 Q7-53-1-52-8-52-11-46Z",
  "M-11-45 A11.5 12 0 1 1 11-45 Q7-53 0-53-7-53-11-45Z M-7-57 A6 6 0 1 0-7-56.9Z M7-57 A6 6 0 1 1 7-56.9Z",
  "M-11-50 A11 11 0 0 1 11-51 L19-50 Q20-48 17-48 L-11-48Z",
  "M-9-36 Q-17-35-14-43-14-59 0-59 14-59 14-43 17-35 9-36 12-46 5-52 0-48-9-48-11-42-9-36Z",
  "M-11-44 A5 5 0 0 1-12-53 5 5 0 0 1-5-60 6 6 0 0 1 5-60 5 5 0 0 1 12-53 5 5 0 0 1 11-44 Q9-52 0-52-9-52-11-44Z",
]

pub view Figure(child: Child, stretch: F64 = 0.0, crouch: F64 = 0.0) {
  <g class="figure child-{child}" transform="scale({1.0 + 0.18 * crouch} {1.0 - 0.36 * crouch})">
    for side in [-1, 1] {
      <g transform="scale({side} 1)">
        <path class="leg" d="M4.5-17 V-2 h2.5" transform="rotate({-72.0 * stretch} 4.5 -17)"/>
        <path class="arm" d="M7-32 l6 12" transform="rotate({-110.0 * stretch} 7 -32)"/>
      </g>
    }
    <path
      class="shirt"
      d="M-6-36 H6 Q9-36 9.5-32 L11-17 Q11-14 8-14 H-8 Q-11-14-11-17 L-9.5-32 Q-9-36-6-36Z"
    />
    <text y="-20">{names.initial(child)}</text>
    <Head child={child}/>
  </g>
}

view Head(child: Child) {
  <circle class="face" cy="-46" r="11"/>
  <path class="hair" d={hairstyles[child]}/>
  <path class="features" d="M-4-46 v1 M4-46 v1 M-3-41 q3 2.6 6 0"/>
}
