// What a tableau needs besides its figures. The subject stands at the origin.
import ../mishaps { Mishap }

pub view Backdrop(mishap: Mishap) {
  <g class="sprite">
    match mishap {
      :uncle_wrecked => {
        <path d="M-58 0l8-104" fill="none" stroke="#d8b27a" stroke-width="3"/>
        <path d="M-50-100q34 22 34 62l-39-4z" fill="#f7f0e2"/>
      }
      :duck_wrecked => <path d="M-34-26l-4-20l16-5l7 17zM12-30l9-20l17 8l-6 19z" fill="#d6f1fb"/>
      :biscuit_wrecked => {
        <Rock x={-44} size={80} color="#d9a45c"/>
        <Rock x={46} size={90} color="#d9a45c"/>
      }
      else => {}
    }
  </g>
}

pub view Foreground(mishap: Mishap) {
  <g class="sprite">
    match mishap {
      :uncle_wrecked => {
        <Rock x={-26} size={120} color="#8d8798"/>
        <Rock x={34} size={150} color="#a39daa"/>
        <Rock x={4} size={90} color="#78727f"/>
      }
      :duck_wrecked => {
        <path d="M-24-22l3-13l15 2l-1 14zM4-20l5-13l14 5l-4 12z" fill="#eafaff"/>
        <path d="M-36-26h72L29 0h-58z" fill="#c3ccd8"/>
        <path d="M-39-29h78v6h-78z" fill="#e6ecf3"/>
        <path d="M-22-18l2 13" stroke="#fff" stroke-width="3"/>
        <circle cx="38" cy="-31" r="9" fill="#ffe45c"/>
        <path d="M38-37v12M32-31h12" stroke="#fffbe0"/>
      }
      :biscuit_wrecked => {
        <path d="M3-56l-6 9l8 7l-7 9l4 8" fill="none" stroke-width="2.6"/>
        <Rock x={-16} size={100} color="#e6b66e"/>
        <Rock x={19} size={85} color="#cf964c"/>
      }
      else => {}
    }
  </g>
}

// Or a rock cake. `size` is a percentage.
view Rock(x: Int, size: Int, color: Literal) {
  <g transform="translate({x} 0) scale({F64(size) / 100.0})">
    <path d="M-20 0l-2-10l7-6l3-8l10 2l7-4l6 9l9 4l2 13z" fill={color}/>
    <path d="M-11-9v.1M-4-16v.1M3-6v.1M10-11v.1" stroke="#4a2f3a" stroke-width="3"/>
  </g>
}
