// A plant in its pot.
import ../rules/guide { Material, Planting, PotSize }
import ./foliage { Foliage, Vines }

table scale_of(size: PotSize) -> F64 {
  :small  => 0.74
  :medium => 0.87
  :large  => 1.0
}

// `seed` picks the color of a glaze.
pub view Plant(planting: Planting, seed: Int = 0, is_wilting: Bool = false) {
  <svg
    class="plant"
    class.wilting={is_wilting}
    data-kind={planting.kind}
    data-family={planting.kind.family}
    viewBox="-65 -150 130 150"
    aria-hidden="true"
  >
    <g transform="scale({scale_of(planting.container.size)}) translate(0 -44)">
      <ellipse class="soil" rx="25" ry="4"/>
      <Foliage shape={planting.kind.shape} is_wilting={is_wilting}/>
      <Vessel material={planting.container.material} seed={seed}/>
      if planting.kind.shape == :trailing { <Vines/> }
    </g>
  </svg>
}

view Vessel(material: Material, seed: Int) {
  <g class="{material.name} glaze-{seed.floor_mod(5)}">
    if material == :glazed {
      <path d="M-27 0H27C35 16 33 38 18 44H-18C-33 38-35 16-27 0Z"/>
      <path class="pattern" d="M-30 15q5-5 10 0t10 0 10 0 10 0 10 0 10 0"/>
      <path class="shadow" d="M17 0H27C35 16 33 38 18 44H8C21 36 23 16 17 0Z"/>
    } else {
      <path d="M-27 8H27L21 42Q20.5 44 18 44H-18Q-20.5 44-21 42Z"/>
      <path class="shadow" d="M-27 8H27L21 42Q20.5 44 18 44H11L15 14H-26Z"/>
      <rect x="-30" width="60" height={if material == :terracotta { 11 } else { 9 }} rx="2.5"/>
    }
  </g>
}
