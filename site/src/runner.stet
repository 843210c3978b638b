// The tin toy that's drawn on the track, in the color of its lane.
import ./geometry { Side }
import ./run { Sample }
import ./toy { Shell }

pub view Runner(shell: Shell, sample: Sample, key_side: Side, key_turns: Int) {
  degrees = sample.unwound * F64(key_turns) * 360.0

  <svg class="runner" viewBox="0 0 64 44" aria-hidden="true">
    if key_side.axis != :across { <EdgeKey side={key_side} degrees={degrees}/> }
    <Body shell={shell}/>
    if key_side.axis == :across { <FlankKey side={key_side} degrees={degrees}/> }
    // At their true speed the wheels would strobe, so they're drawn turning more slowly.
    <Wheel x={24} degrees={sample.meters * 200.0 + sample.unwound * 1500.0}/>
    <Wheel x={48} degrees={sample.meters * 360.0}/>
    if sample.is_slipping {
      <g class="smoke">
        <circle cx="14" cy="39" r="4.5"/>
        <circle cx="7" cy="37" r="3.5"/>
        <circle cx="1" cy="38" r="2.5"/>
      </g>
    }
  </svg>
}

// This key is seen from the side, so it seems to flatten and open as it turns. It's drawn pointing
// to the rear, and then swung round to its own side.
view EdgeKey(side: Side, degrees: F64) {
  (x, y, angle) = match side {
    :rear => (0, 24, 0)
    :top => (22, -6, 90)
    :front => (74, 28, 180)
    else => panic("a key is never underneath, and one in a flank is seen end on")
  }

  <g class="key" data-side={side} transform="translate({x} {y}) rotate({angle})">
    <path class="brass" d="M6 -1.2h23v2.4h-23z"/>
    <path
      class="brass"
      transform="scale(1 {degrees.to_radians().cos().round_to(2)})"
      d="M6 0c-8 -3 -5 -10 0 -10s5 7 2 10c3 3 3 10 -2 10s-8 -7 0 -10z"
    />
  </g>
}

// We see the toy's right side. A key on its left is a dashed outline, as in the sheet's drawings.
view FlankKey(side: Side, degrees: F64) {
  <g
    class="key"
    class.is-hidden={side == :left}
    data-side={side}
    transform="translate(32 27) rotate({degrees.round()})"
  >
    <path
      class="brass"
      d="M0 -1.5c4 -6 11 -4 11 1.5s-7 7.5 -11 1.5c-4 6 -11 4 -11 -1.5s7 -7.5 11 -1.5z"
    />
    <circle class="brass" r="2.2"/>
  </g>
}

view Body(shell: Shell) {
  match shell {
    :beetle => {
      <path class="feeler" d="M57 24q0 -9 6 -11"/>
      <circle class="dark" cx="56" cy="29" r="7"/>
      <path class="paint" d="M13 36a21 24 0 0 1 42 0z"/>
      for (x, y) in [(24, 25), (34, 18), (44, 24), (35, 29)] key x {
        <circle class="trim" cx={x} cy={y} r="2.6"/>
      }
      <circle class="trim" cx="59" cy="27" r="1.6"/>
    }
    :duckling => {
      <path class="brass" d="M54 9l10 3l-10 4z"/>
      <path class="paint" d="M12 14q8 7 28 5a9.5 9.5 0 1 1 13 1q9 16 -10 17h-17q-14 -2 -14 -23z"/>
      <path class="trim" d="M24 24h18q-1 7 -8 7t-10 -7z"/>
      <circle class="trim" cx="50" cy="10" r="2"/>
    }
    :robot => {
      <path class="feeler" d="M38 6v-5M52 24h10v-5"/>
      <path class="paint" d="M28 5h20v13h-20zM17 18h37v19h-37z"/>
      <path class="trim" d="M38 8h10v4h-10zM29 22h14v7h-14z"/>
    }
    :truck => {
      <path class="paint" d="M13 10h28v27h-28zM41 15h12l10 12v10h-22z"/>
      <path class="trim" d="M45 18h7l6 8h-13zM13 18h28v4h-28z"/>
    }
  }
}

view Wheel(x: Int, degrees: F64) {
  <g transform="translate({x} 37) rotate({degrees.round()})">
    <circle class="dark" r="6.5"/>
    <circle class="trim" r="4"/>
    <path class="feeler" d="M-4 0h8"/>
  </g>
}
