// The diners. Each is drawn with the origin where they meet the counter.
import ../rules/tables { Table }
import ../rules/vector { Vector }

pub table Mood | brows: Str                                       | mouth: Str {
  hopeful      | "M -19 -14 q 6 -4 12 -1 M 19 -14 q -6 -4 -12 -1" | "M -7 19 q 7 5 14 0 q -7 3 -14 0"
  alarmed      | "M -19 -15 l 11 -6 M 19 -15 l -11 -6"            | "M -5 22 a 5 6 0 1 0 10 0 a 5 6 0 1 0 -10 0"
  delighted    | "M -19 -16 q 6 -6 12 -2 M 19 -16 q -6 -6 -12 -2" | "M -11 17 h 22 a 11 11 0 0 1 -22 0"
  glum         | "M -19 -14 l 12 3 M 19 -14 l -12 3"              | "M -8 24 q 8 -7 16 0 q -8 -5 -16 0"
}

// `gaze` is the direction in which they're looking, and is at most 1 long.
pub view Diner(table: Table, mood: Mood, gaze: Vector) {
  <g class="diner diner-{table.name} {mood.name}">
    <rect class="chair" x="-68" y="-78" width="136" height="78" rx="26"/>
    <path class="coat" d="M -60 0 Q -58 -48 -16 -52 H 16 Q 58 -48 60 0 Z"/>
    <path class="napkin" d="M -22 -48 H 22 L 14 -18 L 0 -6 L -14 -18 Z"/>
    <g class="hands">
      <path
        class="cutlery"
        d="M -72 -10 V -66 M -79 -66 v 10 q 7 10 14 0 v -10 M 72 -10 V -68 q 9 10 2 28"
      />
      <circle class="skin" cx="-72" cy="-22" r="11"/>
      <circle class="skin" cx="72" cy="-22" r="11"/>
    </g>
    <g transform="translate(0 -80)">
      <path class="hair" d={hair_behind(table)}/>
      <ellipse class="skin" cy="2" rx="38" ry="7"/>
      <ellipse class="skin" rx="33" ry="36"/>
      for i, x in [-13.0, 13.0] key i {
        <circle class="cheek" cx={x * 1.6} cy="12" r="6"/>
        <circle class="eye" cx={x} cy="-2" r="6.5"/>
        <circle class="pupil" cx={x + gaze.x * 3.2} cy={gaze.y * 3.2 - 2.0} r="3.3"/>
      }
      <path class="line" d="{mood.brows} M -3 9 q 3 3 6 0"/>
      <path class="hair" d={hair_in_front(table)}/>
      <path class="mouth" d={mood.mouth}/>
      <Accessory table={table}/>
    </g>
  </g>
}

table hair_behind(diner: Table) -> Str {
  :zigzag  => "M -17 -44 a 17 15 0 1 1 34 0 a 17 15 0 1 1 -34 0"
  :hairpin => "M -54 -26 a 17 17 0 1 1 0 1 M 20 -26 a 17 17 0 1 1 0 1"
  :pots    => "M -41 32 V -6 a 41 38 0 0 1 82 0 V 32 Z"
  :waltz   => "M -32 16 l -20 -6 l 8 -10 l -14 -12 l 14 -6 l -6 -18 l 18 2 l 6 -16 l 16 8 l 10 -12 l 10 12 l 16 -8 l 6 16 l 18 -2 l -6 18 l 14 6 l -14 12 l 8 10 l -20 6 Z"
  else     => ""
}

table hair_in_front(diner: Table) -> Str {
  :zigzag or :hairpin => "M -35 0 C -42 -52 42 -52 35 0 Q 28 -22 0 -28 Q -28 -22 -35 0 Z"
  :corner             => "M 0 12 q -12 -4 -26 -4 q 6 16 26 8 q 20 8 26 -8 q -14 0 -26 4 Z"
  :pots               => "M -35 -4 C -38 -52 38 -52 35 -4 L 28 -23 H -28 Z"
  :butter             => "M -33 4 C -36 58 36 58 33 4 Q 26 20 16 16 Q 16 33 0 33 Q -16 33 -16 16 Q -26 20 -33 4 Z"
  :waltz              => "M -5 32 h 10 l -5 14 Z"
  :critic             => "M -34 -2 C -40 -52 40 -52 34 -2 L 24 -27 L 0 -20 L -24 -27 Z"
}

view Accessory(table: Table) {
  match table {
    :zigzag => <path class="beads" d="M -36 14 h 0 M 36 14 h 0"/>
    :corner => <path
      class="hat"
      d="M -32 -20 C -62 -42 30 -62 38 -32 Q 38 -24 30 -22 Q 0 -30 -32 -20 Z M -2 -46 v -9 h 4 v 9 Z"
    />
    :hairpin => <path class="hat" d="M 24 -32 l -10 -14 l -6 16 Z l 17 -1 l -8 15 Z"/>
    :pots => <path
      class="lenses"
      d="M -24 -2 a 10.5 10.5 0 1 1 0 0.1 M 3 -2 a 10.5 10.5 0 1 1 0 0.1 M -3 -3 h 6"
    />
    :butter => {
      <path class="napkin" d="M -31 -28 L -42 -46 Q 0 -64 42 -46 L 31 -28 Z"/>
      <path class="hat" d="M -33 -32 H 33 L 37 -20 Q 0 -26 -37 -20 Z"/>
      <path class="beads" d="M 0 -43 h 0"/>
    }
    :waltz => <path class="hat" d="M 0 46 l -17 -8 v 16 Z l 17 -8 v 16 Z"/>
    :critic => <path class="lenses" d="M 3 -2 a 10.5 10.5 0 1 1 0 0.1 M 23 3 q 14 24 4 44"/>
  }
}
