import ../rules/aim { Aim, widest_angle }
import ../rules/floor
import ../rules/strip { Bolt }
import ../rules/vector { Vector }
import ./rolls { Roll }

type Limb { shoulder: Vector, hand: Vector }

// Where her body is and the degrees that it's turned, with her arms measured from there.
type Pose { body: Vector, turn: F64, arms: List<Limb> }

const reach = 65.0

// She steps round behind the bolt as it turns, and takes hold nearer to her own end of it, so that
// neither arm has to stretch.
fn pose_for(aim: Aim) -> Pose {
  across = aim.heading().turned_right()
  swing = aim.angle / widest_angle
  grip = aim.start() - aim.heading() * 13.0 + across * (swing * 12.0)
  body = grip - Vector.heading(aim.angle / 6.0) * reach
  turn = aim.angle * 0.6
  arms = [-1.0, 1.0].map(side => Limb {
    shoulder: Vector.heading(turn).turned_right() * (31.0 * side),
    hand: grip - body + across * ((24.0 - swing.abs() * 6.0) * side),
  })

  Pose { body, turn, arms }
}

// The seller is seen from above, as she leans over the near wall with a hand on each end of a bolt.
pub view Seller(aim: Aim, bolt: Bolt?) {
  Pose { body, turn, arms } = pose_for(aim)

  if bolt is some(held) {
    <g transform="translate({aim.start().x} {aim.start().y}) rotate({aim.angle - 90.0})">
      <Roll print={held.print} cloth_left={held.length} distance={0.0}/>
    </g>
  }
  <g class="seller" transform="translate({body.x} {body.y})">
    <path
      class="arrows"
      transform="translate(0 {floor.depth + 28.0 - body.y})"
      d="M-68 10l-9 9l9 9M-82 10l-9 9l9 9M68 10l9 9l-9 9M82 10l9 9l-9 9"
    />
    for i, arm in arms key i {
      <Arm shoulder={arm.shoulder} hand={arm.hand}/>
    }
    <g class="outlined" transform="rotate({turn})">
      <ellipse cy="18" rx="42" ry="31" fill="url(#face-5)"/>
      <rect x="-42" y="-15" width="84" height="33" rx="16" fill="#fff4dc"/>
      <circle cx="-17" cy="-16" r="4" fill="#f7b90f"/>
      <circle cx="17" cy="-16" r="4" fill="#f7b90f"/>
      <circle cy="-15" r="15" fill="#6b3d24"/>
      <path d="M0 10C-30 4 -26 36 0 14C26 36 30 4 0 10Z" fill="#f7b90f"/>
      <ellipse cy="-4" rx="20" ry="18" fill="#ee4f8b"/>
      <path d="M-19 -7Q0 -17 18 2M-16 6Q-2 -7 11 10" fill="none"/>
    </g>
  </g>
}

view Arm(shoulder: Vector, hand: Vector) {
  elbow = (shoulder + hand) / 2.0 + shoulder * 0.5
  curve = "M{shoulder.x} {shoulder.y}Q{elbow.x} {elbow.y} {hand.x} {hand.y}"

  <path d={curve} fill="none" stroke="#1c1633" stroke-width="14"/>
  <circle class="outlined" cx={hand.x} cy={hand.y} r="8.5" fill="#6b3d24"/>
  <path d={curve} fill="none" stroke="#6b3d24" stroke-width="11"/>
  <path class="bangles" d={curve} pathLength="100"/>
}
