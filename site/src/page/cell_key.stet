// The key to the cells. Its samples follow the shapes in picture/cells.stet, in hundredths of a
// cell.

table Sample | label: Str {
  egg        | "Egg"
  larva      | "Larva"
  pupa       | "Capped pupa"
  pollen     | "Pollen"
  honey      | "Honey"
}

pub view CellKey() {
  <ul aria-label="Key to the cells">
    for sample in Sample.all {
      <li>
        <span class="cells" aria-hidden="true">
          <Hexagon sample={sample}/>
          // Pollen comes in two colors.
          if sample == :pollen { <Hexagon sample={sample}/> }
        </span>
        {sample.label}
      </li>
    }
  </ul>
}

view Hexagon(sample: Sample) {
  <svg class={sample.name} viewBox="-50 -58 100 116">
    <path class="wall" d="M0 -58L50 -29V29L0 58L-50 29V-29Z"/>
    <path class="inside" d="M0 -49L43 -25V25L0 49L-43 25V-25Z"/>
    match sample {
      :egg => <path class="body" stroke-width="12" d="M-7 9L7 -9"/>
      :larva => <path class="body" stroke-width="24" d="M-13 -17A21 21 0 1 1 -13 17"/>
      :honey => <ellipse class="glint" cy="-26" rx="11" ry="4" transform="rotate(-37)"/>
      :pupa | :pollen => {}
    }
  </svg>
}
