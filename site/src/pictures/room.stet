// The parts of the restaurant that never move.
import ../rules/counter { Counter, Rail, Spill, depth, place_radius, width }
import ../rules/vector { Vector }

pub fn moved_to(point: Vector) -> Text { "translate({point.x.to_fixed(1)} {point.y.to_fixed(1)})" }

// The wall is furnished outward from the diner's seat, so nothing ever hangs behind their head.
pub view Wall(seat_x: F64) {
  <radialGradient id="lamplight">
    <stop offset="0" stop-color="#ffd98a" stop-opacity="0.42"/>
    <stop offset="1" stop-color="#ffd98a" stop-opacity="0"/>
  </radialGradient>
  <rect class="wall" x="-30" y="-170" width={width + 60.0} height="180"/>
  <rect class="wainscot" x="-30" y="-44" width={width + 60.0} height="50"/>
  <g transform="translate({seat_x} 0)">
    <ellipse fill="url(#lamplight)" cy="-70" rx="290" ry="150"/>
    for i, side in [-1.0, 1.0] key i {
      <g transform="translate({side * 150.0} 0)"><Lamp/></g>
      <g transform="translate({side * 330.0} 0)"><NightWindow has_moon={side < 0.0}/></g>
      <g transform="translate({side * 540.0} 0)"><Shelf/></g>
      <g transform="translate({side * 750.0} 0)"><NightWindow has_moon={false}/></g>
    }
  </g>
}

view Lamp() {
  <circle fill="url(#lamplight)" cy="-104" r="62"/>
  <circle class="bulb" cy="-108" r="9"/>
  <path class="shade" d="M -1 -170 h 2 v 38 q 22 2 25 24 h -52 q 3 -22 25 -24 Z"/>
}

view NightWindow(has_moon: Bool) {
  <rect class="night" x="-70" y="-142" width="140" height="84"/>
  if has_moon {
    <path class="bulb" d="M 38 -132 a 13 13 0 1 0 12 19 a 12 12 0 0 1 -12 -19"/>
  }
  <path
    class="roofs"
    d="M -70 -58 v -22 l 16 -10 l 16 10 v -16 h 8 v 8 h 22 v 12 h 20 l 14 -14 l 14 14 h 10 v -10 h 20 v 28 Z"
  />
  <path
    class="starlight"
    d="M -52 -126 h 0 M -22 -114 h 0 M 14 -128 h 0 M 58 -100 h 0 M -54 -72 v 3 M 26 -74 v 3"
  />
  <path class="frame" d="M -70 -142 h 140 v 84 h -140 Z M 0 -142 v 84"/>
}

view Shelf() {
  for i, x in [-60.0, -32.0, -4.0, 34.0, 62.0] key i {
    <path
      class="bottle bottle-{i % 3}"
      d="M {x - 9.0} -72 v -32 q 0 -8 6 -11 v -17 h 6 v 17 q 6 3 6 11 v 32 Z"
    />
    <rect class="label" x={x - 9.0} y="-98" width="18" height="14"/>
  }
  <path class="frame" d="M -86 -69 h 172"/>
}

pub view Countertop(counter: Counter) {
  <rect class="wood" x="-30" y="-8" width={width + 60.0} height={depth + 50.0}/>
  <rect class="marble" width={width} height={depth}/>
  <path
    class="veins"
    d="M 0 130 q 90 10 150 -40 t 170 -90 M 150 90 q 60 30 130 10 M 90 460 q 120 -90 260 -120 t 250 -150 t 210 -190 M 350 340 q 90 30 200 -10 M 620 460 q 90 -20 160 -90 t 220 -90 M 780 370 q 70 20 110 90"
  />
  for i, spill in counter.spills key i { <Puddle spill={spill}/> }
  <Mat center={counter.place}/>
  <Rails rails={counter.rails.filter(rail => not rail.is_pot())}/>
  for i, rail in counter.rails key i {
    if rail.is_pot() { <Pot center={rail.from} radius={rail.radius}/> }
  }
}

view Mat(center: Vector) {
  <pattern
    id="gingham"
    width="28"
    height="28"
    patternUnits="userSpaceOnUse"
    patternTransform="rotate(45)"
  >
    <rect width="28" height="28" fill="#fffaf2"/>
    <rect class="check" width="14" height="28"/>
    <rect class="check" width="28" height="14"/>
  </pattern>
  <g class="place" transform={moved_to(center)}>
    <circle class="mat" fill="url(#gingham)" r={place_radius - 1.5}/>
    <circle class="stitches" r={place_radius - 9.0}/>
  </g>
}

view Puddle(spill: Spill) {
  <g class="spill {spill.surface.name}" transform={moved_to(spill.center)}>
    <circle class="pool" r={spill.radius}/>

    // Turning by the golden angle scatters the specks evenly.
    for i in 12..70 {
      speck = Vector.toward(F64(i) * 137.5) * (spill.radius * (F64(i) / 76.0).sqrt())
      <circle class="speck" cx={speck.x} cy={speck.y} r={1 + i % 3}/>
    }
    <text y="6">{spill.surface.name}</text>
  </g>
}

// The rails are drawn as one path in each layer, so that they join where they meet.
view Rails(rails: List<Rail>) {
  live bars = rails.map(rail => "M {rail.from.x} {rail.from.y} L {rail.to.x} {rail.to.y}").join(" ")

  <g class="rails">
    <path class="rail-shadow" d={@bars} transform="translate(3 6)"/>
    <path class="rail-edge" d={@bars}/>
    <path class="rail" d={@bars}/>
    <path class="rail-shine" d={@bars} transform="translate(-1.5 -1.5)"/>
  </g>
}

view Pot(center: Vector, radius: F64) {
  <g transform="{moved_to(center)} scale({radius / 50.0})">
    <circle class="pot-shadow" cx="3" cy="6" r="50"/>
    <circle class="pot" r="48.5"/>
    <circle class="lid" r="40"/>
    <path class="pot-shine" d="M -30 -10 A 32 32 0 0 1 -8 -31"/>
    <rect class="handle" x="-15" y="-5" width="30" height="10" rx="5"/>
  </g>
}
