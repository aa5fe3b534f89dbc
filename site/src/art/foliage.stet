// The leaves of each shape of plant. Every stem is drawn upward from the origin and leaning right,
// and a plant is a fan of them.
import ../rules/guide { Shape }

// Each stem's angle in degrees and its length in percent, from the back to the front.
table stems_of(shape: Shape) -> List<(Int, Int)> {
  :fronds   => [(-6, 100), (8, 96), (-28, 88), (30, 86), (-52, 68), (54, 66), (-14, 64), (18, 58)]
  :sprigs   => [(-22, 88), (24, 92), (1, 110), (-46, 66), (48, 64)]
  :broad    => [(-4, 104), (24, 92), (-34, 84), (48, 64), (4, 62), (-54, 56)]
  :trailing => [(-12, 56), (18, 60), (-48, 50), (52, 48), (2, 38)]
  :grassy   => [(-2, 100), (4, 92), (-16, 88), (18, 86), (-34, 70), (36, 68), (-8, 60), (12, 54)]
  :tree     => [(-20, 66), (22, 72), (1, 104)]
  :blooms   => [(-9, 88), (7, 102)]
  :blades   => [(-7, 92), (2, 106), (12, 86), (-17, 68), (21, 60), (-3, 62)]
  :rosette  => [(2, 100), (-20, 92), (23, 90), (-43, 80), (45, 80), (-64, 62), (66, 60), (-6, 56)]
  :column   => [(0, 100)]
}

// A thirsty plant's stems sag outward.
pub view Foliage(shape: Shape, is_wilting: Bool) {
  for i, (angle, length) in stems_of(shape) key i {
    sag = if is_wilting { angle.abs() * 3 / 2 + 5 } else { angle.abs() }
    <g transform="scale({if angle < 0 { -1 } else { 1 }} 1)">
      <g class="stem tone-{i % 3}" style.rotate="{sag}deg" style.scale="{length}%">
        match shape {
          :fronds => <Frond/>
          :sprigs => <Sprig/>
          :broad | :trailing => <BroadLeaf/>
          :grassy => <Ribbon/>
          :tree => <Branch/>
          :blooms => <FlowerStalk/>
          :blades => <Blade/>
          :rosette => <Spear/>
          :column => <Cactus/>
        }
      </g>
    </g>
  }
}

view Leaf(x: F64, y: F64, angle: F64, scale: F64) {
  <g transform="translate({x} {y}) rotate({angle}) scale({scale})">
    <path d="M0 0C-11-5-10-19 0-26C10-19 11-5 0 0Z"/>
    if scale > 0.6 { <path class="vein" d="M0-2V-20"/> }
  </g>
}

view Frond() {
  <path class="stalk" d="M0 0Q0-58 22-88"/>
  for step in 2..=12 {
    along = F64(step) / 12.0
    (x, y) = (22.0 * along * along, 28.0 * along * along - 116.0 * along)
    for side in [-68, 68] {
      <Leaf x={x} y={y} angle={along * 34.0 + F64(side)} scale={0.5 - (along - 0.4).abs() * 0.52}/>
    }
  }
}

view Sprig() {
  <path class="stalk" d="M0 0V-56"/>
  for level in 1..=3 {
    for side in [-62, 62] {
      <Leaf x={0.0} y={F64(level) * -17.0} angle={F64(side)} scale={1.0 - F64(level) * 0.12}/>
    }
  }
  <Leaf x={0.0} y={-54.0} angle={0.0} scale={0.62}/>
}

view BroadLeaf() {
  <path class="stalk" d="M0 0Q-2-30 5-54"/>
  <g transform="translate(5 -52) rotate(16)">
    <path d="M0 0C-14 12-27-2-21-18C-17-29-7-36 0-43C7-36 17-29 21-18C27-2 14 12 0 0Z"/>
    <path class="vein" d="M0 0V-36M0-5L-17-8M0-5L17-8M0-14L-15-21M0-14L15-21M0-23L-8-30M0-23L8-30"/>
  </g>
}

view Ribbon() {
  <path d="M-3 0C-8-70 24-104 50-56C26-86 5-60 4 0Z"/>
  <path class="vein" d="M0 0C-2-62 22-92 44-65"/>
}

view Branch() {
  <path class="trunk" d="M0 0Q-3-40 0-72"/>
  for level in 0..5 {
    <Leaf
      x={-1.0}
      y={-26.0 - F64(level) * 10.0}
      angle={if level % 2 == 0 { 62.0 } else { -62.0 }}
      scale={1.15}
    />
  }
  <Leaf x={0.0} y={-70.0} angle={-6.0} scale={1.05}/>
}

view FlowerStalk() {
  <path class="stalk" d="M0 0Q-2-60 16-74"/>
  <Leaf x={0.0} y={0.0} angle={26.0} scale={1.45}/>
  <Leaf x={0.0} y={0.0} angle={62.0} scale={1.55}/>
  for i, (x, y) in [(5, -52), (8, -71), (24, -73)] key i {
    <g transform="translate({x} {y})">
      for petal in 0..5 {
        <circle class="petal" cy="-5" r="4.6" transform="rotate({petal * 72})"/>
      }
      <circle class="eye" r="2.6"/>
    </g>
  }
}

view Blade() {
  <path class="edged" d="M-4 2C-12-34-10-66 0-94C10-66 12-34 4 2Z"/>
  <path class="vein" d="M-5-20l5-3 5 3M-6-34l6-3 6 3M-6-48l6-3 6 3M-5-62l5-3 5 3"/>
}

view Spear() {
  <path d="M-8 2C-10-24-4-50 5-70C5-46 11-22 8 2Z"/>
  <path class="vein" d="M-3-16h2M2-24h2M-3-31h2M1-40h2M0-49h1"/>
}

view Cactus() {
  <path class="arm" d="M0-26H-15Q-25-26-25-37V-50M0-38H15Q25-38 25-49V-62"/>
  <rect x="-13" y="-84" width="26" height="94" rx="13"/>
  <path class="vein" d="M-6-4V-74M6-4V-74M-25-37V-51M25-49V-63"/>
  <circle class="petal" cx="3" cy="-85" r="5"/>
}

// These hang in front of a trailing plant's pot.
pub view Vines() {
  for side in [-1, 1] {
    <g class="stem tone-{side + 1}" transform="scale({side} 1)">
      <path class="stalk" d="M10-2Q40-8 39 {26 + side * 6}"/>
      <Leaf x={18.0} y={-3.0} angle={160.0} scale={0.66}/>
      <Leaf x={32.0} y={1.0} angle={80.0} scale={0.7}/>
      <Leaf x={38.0} y={12.0} angle={125.0} scale={0.64}/>
      <Leaf x={39.0} y={F64(22 + side * 6)} angle={190.0} scale={0.62}/>
    </g>
  }
}
