// The pictures that stand in for the painters' own. Each is drawn in a square of 100.
import ../rules/wall { Picture }

const gold = "#f7b526"
const cream = "#fff4dc"
const pink = "#ec3f8c"
const ink = "#2a1620"

pub view Motif(picture: Picture) {
  match picture {
    :face => <Face/>
    :sun => <Sun/>
    :maize => <Maize/>
    :skull => <Skull/>
    :jaguar => <Jaguar/>
    :plain => <Flower x={50} y={50} size={30} petals={gold} heart={cream}/>
  }
}

// Draws its children, and their reflection in the square's middle.
view Mirrored(children: view()) {
  children()
  <g transform="matrix(-1 0 0 1 100 0)">children()</g>
}

view Flower(x: Int, y: Int, size: Int, petals: Literal, heart: Literal) {
  <g transform="translate({x} {y}) scale({size})">
    for turn in 0..8 {
      <circle cy="-0.68" r="0.34" fill={petals} transform="rotate({turn * 45})"/>
    }
    <circle r="0.45" fill={heart}/>
  </g>
}

view Face() {
  <circle cx="50" cy="48" r="44" fill={gold}/>
  <path d="M10 100Q14 80 40 76H60Q86 80 90 100Z" fill={pink}/>
  <path d="M23 56Q18 16 50 15Q82 16 77 56Q80 76 70 92L62 70H38L30 92Q20 76 23 56Z" fill={ink}/>
  <path d="M41 68V80Q50 90 59 80V68Z" fill="#9c5630"/>
  <path d="M29 46Q44 40 50 27Q56 40 71 46Q71 72 50 77Q29 72 29 46Z" fill="#c07843"/>
  <Mirrored>
    <path d="M34 50Q40 45 46 50Q40 54 34 50Z" fill={cream}/>
    <circle cx="40" cy="49.6" r="2.3" fill={ink}/>
    <path d="M33 46Q40 41 47 45" fill="none" stroke={ink} stroke-width="1.8"/>
    <circle cx="36" cy="60" r="3.6" fill="#d5604e"/>
    <circle cx="28" cy="63" r="3.2" fill={cream}/>
    <Flower x={31} y={23} size={10} petals={pink} heart={cream}/>
  </Mirrored>
  <Flower x={50} y={14} size={11} petals="#f0641e" heart={cream}/>
  <path d="M46 60Q50 63 54 60" fill="none" stroke="#7d3f20" stroke-width="1.5"/>
  <path d="M42 66Q50 63.5 58 66Q50 74 42 66Z" fill="#a81239"/>
}

view Sun() {
  for turn in 0..16 {
    <path
      d="M43 22L50 2L57 22Z"
      fill={if turn % 2 == 0 { gold } else { "#f0641e" }}
      transform="rotate({F64(turn) * 22.5} 50 50)"
    />
  }
  <circle cx="50" cy="50" r="30" fill={gold} stroke={pink} stroke-width="3"/>
  <Mirrored>
    <path d="M32 44Q39 37 46 44Q39 49 32 44Z" fill={cream}/>
    <circle cx="39" cy="43.5" r="2.8" fill={ink}/>
    <circle cx="33" cy="56" r="4.5" fill="#f0641e"/>
  </Mirrored>
  <path d="M50 44L46 56H53M41 63Q50 71 59 63" fill="none" stroke="#a81239" stroke-width="2.2"/>
}

view Maize() {
  <circle cx="50" cy="48" r="42" fill="#f0641e"/>
  <path d="M50 6Q66 14 66 50Q64 84 50 88Q36 84 34 50Q34 14 50 6Z" fill={gold}/>
  for row in 0..8 {
    for column in 0..3 {
      kernel: Literal = match (row * 5 + column * 3) % 7 {
        0 => "#5b2482"
        3 => "#b5311f"
        else => cream
      }
      <rect x={39 + column * 8} y={18 + row * 7} width="6" height="5" rx="2.5" fill={kernel}/>
    }
  }
  <Mirrored>
    <path d="M50 98Q20 90 6 44Q34 52 50 98Z" fill="#16603a"/>
    <path d="M52 98Q26 80 25 36Q44 60 52 98Z" fill="#4fa74a"/>
  </Mirrored>
}

view Skull() {
  <path d="M50 10Q84 10 84 44Q84 62 70 68V84Q50 98 30 84V68Q16 62 16 44Q16 10 50 10Z" fill={cream}/>
  <Mirrored>
    <Flower x={35} y={46} size={14} petals="#12a5ad" heart={ink}/>
    <Flower x={13} y={84} size={11} petals={gold} heart="#f0641e"/>
    <circle cx="30" cy="25" r="2.5" fill={gold}/>
    <path d="M37 71V81M45 73V84" stroke={ink} stroke-width="1.6"/>
  </Mirrored>
  <Flower x={50} y={23} size={9} petals={pink} heart={gold}/>
  <path d="M50 55Q59 67 50 65Q41 67 50 55Z" fill={ink}/>
  <path d="M32 74Q50 84 68 74" fill="none" stroke={ink} stroke-width="1.8"/>
}

view Jaguar() {
  <Mirrored>
    <path d="M50 96Q14 96 2 62Q30 66 50 96Z" fill="#4fa74a"/>
    <circle cx="22" cy="22" r="10" fill={ink} stroke={gold} stroke-width="6"/>
  </Mirrored>
  <path d="M50 14Q86 14 87 52Q84 78 62 88Q50 96 38 88Q16 78 13 52Q14 14 50 14Z" fill={gold}/>
  <path d="M40 78H60Q58 92 50 92T40 78Z" fill="#a81239"/>
  <Mirrored>
    <ellipse cx="41" cy="71" rx="11" ry="9" fill={cream}/>
    <path d="M40 78L43 88L46 78Z" fill={cream}/>
    <path d="M25 42Q38 38 44 51Q30 54 25 42Z" fill={cream} stroke={ink} stroke-width="2"/>
    <circle cx="35" cy="46" r="3.2" fill={ink}/>
    for i, (x, y) in [(43, 23), (32, 29), (45, 34), (21, 55), (27, 64)] key i {
      <circle cx={x} cy={y} r="2.6" fill="#f0641e" stroke={ink} stroke-width="1.8"/>
    }
  </Mirrored>
  <path d="M42 59H58L50 69Z" fill={ink}/>
}
