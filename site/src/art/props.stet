// What a tableau needs besides its figures. The subject stands at the origin.
import ../mishaps { Mishap }
import ./scenery { Tricolor }

pub view Backdrop(mishap: Mishap) {
  <g class="sprite props">
    match mishap {
      :uncle_wrecked => {
        <path d="M-58 0l8-104" fill="none" stroke="#d8b27a" stroke-width="3"/>
        <path d="M-50-100q34 22 34 62l-39-4z" fill="#f7f0e2"/>
      }
      :duck_wrecked => <path d="M-34-26l-4-20l16-5l7 17zM12-30l9-20l17 8l-6 19z" fill="#d6f1fb"/>
      :biscuit_wrecked => {
        <Rock x={-44} size={80} color="#d9a45c"/>
        <Rock x={46} size={90} color="#d9a45c"/>
      }
      :bishop_devoured => <Lion/>
      :lord_cast_out | :cat_cast_out | :goose_cast_out => {
        <path d="M-40 0v-140h200V0z" fill="#0c0812" fill-opacity="0.72" stroke="none"/>
        <path d="M-76 0v-92h36V0z" fill="#ffd980"/>
        <path d="M-76 0v-92l-18-6V0z" fill="#a9663f"/>
        <path d="M-89-44v.1" stroke="#ffcf3f" stroke-width="4"/>
        <path d="M-32-34l18-5M-30-22l16-2M-34-47l20-8" stroke="#f3e6c8"/>
        if mishap == :cat_cast_out {
          <path d="M84-90a13 13 0 1 0 14 19a14 14 0 0 1-14-19z" fill="#ffe3b0" stroke="none"/>
          <path d="M-34 0v-11l2-5v-4h5v4l2 5V0zM-22 0v-11l2-5v-4h5v4l2 5V0z" fill="#fffdf5"/>
        }
        if mishap == :goose_cast_out {
          <path d="M62 0v-20h38V0zM68-23v-16h28v16z" fill="#8a5f86"/>
          <path d="M60-18v-6h42v6zM66-37v-6h32v6z" fill="#c9a3c4"/>
        }
      }
      :heir_petrified | :toast_plastered => {
        <path d="M-24-14h48v10h-48z" fill="#b4afa8"/>
        <path d="M-29-19h58v5h-58zM-31-5h62v5h-62z" fill="#d9d4cb"/>
        <path d="M48-24h26L70 0H52z" fill="#dd6a5e"/>
        <path d="M47-24q14-8 28 0l-3 9l-4-6l-4 10l-5-10l-6 5z" fill="#f2eeea" stroke-width="1.3"/>
        if mishap == :toast_plastered { <Flag/> }
      }
      :toast_staled => {
        <Flag/>
        <path d="M-30-18h60v4h-60zM-24-14l-4 14M24-14l4 14" fill="#c3ccd8" stroke="#c3ccd8"/>
        <path d="M44-6h26v6H44z" fill="#f3e6c8"/>
        <path d="M70-6h8l-3 3l3 3h-8zM42-44l20-14l3 4l-12 12l-5-1z" fill="#c3ccd8"/>
        <path d="M26-52l8-9M28-43h8M22-62v-9" stroke="#fff2a8"/>
      }
      :heir_vanishes => <path d="M-38-36l6-40q32-12 64 0l6 40z" fill="#5e3a22"/>
      :cheese_quartered => {
        <path d="M-92 0l16-78l16 78M-76-30V0" fill="none" stroke="#d8b27a" stroke-width="3"/>
        <path d="M-97-68h42v36h-42z" fill="#fffdf5"/>
        <path
          d="M-90-38l1-9l26-6l-1 16zM-82-52l-2-9l5 3l2-6l4 5l4-3l-1 8M-80-44l2 1M-72-44l2-1"
          fill="none"
          stroke="#6a5649"
          stroke-width="1.2"
        />
      }
      :dowager_entombed => <path d="M-46 0v-122h14V0z" fill="#8a5a34"/>
      :tortoise_entombed => <path
        d="M-36-24l-16-20l6-4l18 24zM36-24l20-14l-4-6l-24 20z"
        fill="#a9773f"
      />
      :pudding_entombed => {
        <path d="M34 0l14-56l8 2L42 0z" fill="#ffcf3f"/>
        <path d="M52-34h6v8h-8z" fill="#b8283c"/>
      }
      :cards_dealt => for index, tilt in [-78, -58, -38, 38, 58, 78] key index {
        <g transform="rotate({tilt}) translate(0 -66)">
          <rect x="-9" y="-13" width="18" height="26" rx="2" fill="#fffdf5" stroke-width="1.4"/>
          <path
            d="M0-6l5 6l-5 6l-5-6z"
            fill={if index % 2 == 0 { "#d2384a" } else { "#1a1320" }}
            stroke="none"
          />
        </g>
      }
      :cousin_given | :teapot_given | :jelly_given => {
        // A stranger's arm, which is all that anyone saw of him.
        <path d="M-170-34h112v18h-112z" fill="#6a5f7c"/>
        <path d="M-60-35h8v20h-8z" fill="#fffdf5"/>
        <path d="M-52-32q8-2 12-9q6-1 2 10l-1 8l36-2q6 3 0 7l-38 3l-11-3z" fill="#f4cfae"/>
      }
      :heir_scattered => {
        <path d="M-78-18l46-34l10 14l-46 36z" fill="#4c4658"/>
        <circle cx="-60" cy="-13" r="13" fill="#a9663f"/>
        <path d="M-28-52q-6-16 10-16q6-12 17-2q14 0 9 14q6 14-10 16q-8 10-16 0z" fill="#d9d4cf"/>
      }
      :toast_scattered => {
        <path
          d="M-98-40q22 8 40-2q10-8 2-12q-6-1-6 4M-86-76q18 8 34 2q10-6 3-10M58-88q18 6 34-2q8-6 0-9M-56-14q16 4 28-4"
          fill="none"
          stroke="#cfe6f2"
        />
        <g fill="none" stroke="#ffcf3f" stroke-width="4.4">
          <path d="M-40-58v.1M-26-86v.1M-12-70v.1M-24-36v.1M-4-18v.1M22-28v.1M44-40v.1M56-66v.1"/>
          <path d="M40-92v.1M2-92v.1M-70-60v.1M-76-22v.1M50-14v.1M100-80v.1M-44-28v.1"/>
        </g>
        <path
          d="M-32-70v.1M-14-50v.1M10-8v.1M36-20v.1M52-52v.1M-12-88v.1M-60-90v.1M-64-6v.1M76-76v.1"
          stroke="#d9893a"
          stroke-width="3.2"
        />
      }
      else => {}
    }
  </g>
}

pub view Foreground(mishap: Mishap) {
  <g class="sprite props">
    match mishap {
      :uncle_wrecked => {
        <Rock x={-26} size={120} color="#8d8798"/>
        <Rock x={34} size={150} color="#a39daa"/>
        <Rock x={4} size={90} color="#78727f"/>
      }
      :duck_wrecked => {
        <path d="M-24-22l3-13l15 2l-1 14zM4-20l5-13l14 5l-4 12z" fill="#eafaff"/>
        <path d="M-36-26h72L29 0h-58z" fill="#c3ccd8"/>
        <path d="M-39-29h78v6h-78z" fill="#e6ecf3"/>
        <path d="M-22-18l2 13" stroke="#fff" stroke-width="3"/>
        <circle cx="38" cy="-31" r="9" fill="#ffe45c"/>
        <path d="M38-37v12M32-31h12" stroke="#fffbe0"/>
      }
      :biscuit_wrecked => {
        <path d="M3-56l-6 9l8 7l-7 9l4 8" fill="none" stroke-width="2.6"/>
        <Rock x={-16} size={100} color="#e6b66e"/>
        <Rock x={19} size={85} color="#cf964c"/>
      }
      :cheese_devoured => {
        <Mouse x={-40}/>
        <g transform="scale(-1 1)">
          <Mouse x={-40}/>
          <Mouse x={-78}/>
        </g>
      }
      :sock_devoured => {
        <Moth x={-30} y={-24} tilt={50}/>
        <Moth x={27} y={-18} tilt={-60}/>
        <Moth x={30} y={-56} tilt={-120}/>
        <Moth x={-38} y={-64} tilt={130}/>
      }
      :uncle_stuck => {
        <path d="M-30 0q-8-24 0-46h60q8 22 0 46z" fill="#a9663f"/>
        <path d="M-33-12h66M-33-32h66" stroke-width="3"/>
        <path
          d="M-33-48q33-10 66 0v14q-4 8-7 0q-5-8-9 10q-4 8-7-2q-4-16-12-6q-6 6-10-2q-6-6-10 12q-5 6-6-4z"
          fill="#17121d"
          stroke="#6a5585"
        />
      }
      :toast_stuck => {
        <path
          d="M-24-36q2-14 20-13q18-4 19 10v20q-3 7-6 0q-3-9-6 6q-3 8-7 0q-3-14-7-5q-4 7-8 0z"
          fill="#f58a1f"
          fill-opacity="0.9"
          stroke-width="1.3"
        />
        <path d="M-16-37l7-3M-2-42l7 3M-8-28l7-4M6-30l4 4" stroke="#a8480f"/>
        <path d="M-44 0q4-7 20-5q24 5 46-1q14 0 18 6z" fill="#f58a1f" stroke-width="1.3"/>
        <path d="M48 0v-28l3-5h22l3 5V0z" fill="#f58a1f"/>
        <path d="M50-39h24v6H50zM52-22h20v14H52z" fill="#fffdf5" stroke-width="1.3"/>
        <circle cx="62" cy="-15" r="4" fill="#f58a1f" stroke-width="1"/>
      }
      :cousin_drained => {
        <path d="M-72 0v-32l4-5h22l4 5V0z" fill="#c8ecf599"/>
        <path
          d="M-64-8q8-4 2-10t4-10M-52-6q-4-6 2-12M-12-24q6-4 2-10M8-12q7-2 6-10M6-64q6 2 6 8"
          fill="none"
          stroke-width="4.4"
        />
      }
      :teapot_drained => {
        <path d="M-18-25q-5 8 0 9q5-1 0-9z" fill="#d08a45" stroke-width="1"/>
        <path d="M-29-11q-8 0-6 4t8 2" fill="none" stroke="#fffdf5" stroke-width="2.4"/>
        <path
          d="M-30-13h24q0 11-8 11h-8q-8 0-8-11zM-35-2h34l-4 2h-26z"
          fill="#fffdf5"
          stroke-width="1.3"
        />
      }
      :jelly_drained => {
        <path d="M6-10l20-32l50 8" fill="none" stroke-width="7"/>
        <path d="M6-10l20-32l50 8" fill="none" stroke="#fffdf5" stroke-width="4"/>
        <path
          d="M6-10l20-32l50 8"
          fill="none"
          stroke="#ee4a6e"
          stroke-width="4"
          stroke-dasharray="4 5"
          stroke-linecap="butt"
        />
        <path d="M-32-10q-4-5 0-10M-38-8q-6-7 0-14M32-10q4-5 0-10" fill="none" stroke="#ffc4d2"/>
      }
      :heir_vanishes => {
        <path d="M-38 0v-36h76V0z" fill="#8a5a34"/>
        <path d="M-27-36V0M27-36V0" stroke-width="4"/>
        <path d="M-6-33H6v13H-6z" fill="#ffcf3f"/>
      }
      :sock_vanishes => {
        <g fill="#f2fbff" stroke="#8fc0e8" stroke-width="1.2">
          <path d="M-38-24q-4-14 10-13q4-10 15-4q8-8 17 0q12-6 16 4q18-3 18 13z"/>
          <circle cx="-30" cy="-52" r="5" fill-opacity="0.5"/>
          <circle cx="36" cy="-58" r="7" fill-opacity="0.5"/>
          <circle cx="-20" cy="-74" r="3.4" fill-opacity="0.5"/>
          <circle cx="44" cy="-80" r="4" fill-opacity="0.5"/>
        </g>
        <path d="M-40-26h80L33 0h-66z" fill="#b9743f"/>
        <path d="M-38-19h76M-35-7h70M-16-26l2 26M16-26l-2 26" stroke-width="1.3"/>
      }
      :dowager_quartered => {
        <path d="M-32-8v-68h64v68z" fill="#6b3fa0"/>
        <path d="M0-76v68M-32-42h64" stroke="#ffcf3f" stroke-dasharray="4 4"/>
        <Saw x={-84} y={-47}/>
        <g transform="scale(-1 1)"><Saw x={-84} y={-47}/></g>
      }
      :cheese_quartered => {
        <path d="M0-35V-5M-25-15l50-3" stroke-width="3.4"/>
        <path d="M28-22l18-30l5 3q-6 22-23 27z" fill="#dfe9f2"/>
        <path d="M46-52l8-13l5 3l-8 13z" fill="#b9743f"/>
      }
      :dowager_entombed => {
        <path d="M30 0L8-92l14-3L44 0z" fill="#f7f0e2"/>
        <path d="M44 0L21-100l8-2L52 0zM32-86l14-3l1 5l-14 3z" fill="#8a5a34"/>
      }
      :tortoise_entombed => {
        <path d="M-34-24l-4-7M-24-24l2-6M26-24l3-8M32-24l7-6M18-24v-5" stroke="#ffd766"/>
        <path d="M-38-24h76V0h-76z" fill="#c9975a"/>
        <text class="tag" y="-8">"THIS WAY UP"</text>
      }
      :pudding_entombed => {
        <path d="M-28-32h56V0h-56z" fill="#b8283c"/>
        <path d="M-29-33h58v5h-58zM-29-4h58v4h-58z" fill="#ffcf3f" stroke-width="1.3"/>
        <path d="M0-15l-14-7l3 6l-3 5zM0-15l14-7l-3 6l3 5z" fill="#6fbb6a" stroke-width="1"/>
        <circle cy="-15" r="3" fill="#fff6e0" stroke-width="1"/>
      }
      :house_splits => <path d="M4-40l-9 12l10 8l-9 10l4 10" fill="none" stroke-width="6"/>
      :teapot_given => <g transform="translate(16 -34) rotate(14)">
        <path d="M0-7h24v14H0z" fill="#f78fb0" stroke-width="1.3"/>
        <text class="tag" x="12" y="3.5">"41"</text>
      </g>
      :jelly_given => {
        <path d="M10-42l26-26" stroke="#c3ccd8" stroke-width="3.4"/>
        <ellipse
          cx="6"
          cy="-38"
          rx="7"
          ry="4.5"
          transform="rotate(-45 6 -38)"
          fill="#dfe9f2"
          stroke-width="1.3"
        />
      }
      else => {}
    }
  </g>
}

// Or a rock cake. `size` is a percentage.
view Rock(x: Int, size: Int, color: Literal) {
  <g transform="translate({x} 0) scale({F64(size) / 100.0})">
    <path d="M-20 0l-2-10l7-6l3-8l10 2l7-4l6 9l9 4l2 13z" fill={color}/>
    <path d="M-11-9v.1M-4-16v.1M3-6v.1M10-11v.1" stroke="#4a2f3a" stroke-width="3"/>
  </g>
}

view Lion() {
  <g transform="translate(72 -44)">
    <path d="M-14 44V20h44q22 0 22 24zM48 30q26-4 18-34" fill="#d9a45c"/>
    <path
      d="M0-42l11 9l14-2l3 14l12 7l-5 14l5 14l-12 7l-3 14l-14-2l-11 9l-11-9l-14 2l-3-14l-12-7l5-14l-5-14l12-7l3-14l14 2z"
      fill="#a85f22"
    />
    <circle r="25" fill="#e6b66e"/>
    <path d="M-15 4h30q0 18-15 18t-15-18z" fill="#6b1620"/>
    <path d="M-13 4l4 8l3-8zM13 4l-4 8l-3-8z" fill="#fff" stroke-width="1"/>
    <path d="M-4-4h8l-4 5zM-14-14l8 3M14-14l-8 3M-9-9v.1M9-9v.1" fill="#1a1320" stroke-width="2.4"/>
  </g>
}

// It's blind, and faces right.
view Mouse(x: Int) {
  <g transform="translate({x} 0)" stroke-width="1.3">
    <path d="M-12-3q-12 0-8-14" fill="none" stroke="#f0b5b5" stroke-width="2"/>
    <path d="M-13 0q0-17 15-14q8 2 14 9l-5 5z" fill="#b9b4bd"/>
    <circle cx="1" cy="-15" r="5" fill="#f0b5b5"/>
    <circle class="dot" cx="8" cy="-8" r="2.8"/>
    <path d="M8-9l-6-1M16-5v.1" stroke-width="1.8"/>
  </g>
}

view Moth(x: Int, y: Int, tilt: Int) {
  <g transform="translate({x} {y}) rotate({tilt})" stroke-width="1.2">
    <path d="M0-2q-16-10-13 4q2 10 13 2q11 8 13-2q3-14-13-4z" fill="#d8c9a8"/>
    <path d="M0-5V7" stroke-width="3.4"/>
    <path d="M0-5l-4-6M0-5l4-6M-8 1v.1M8 1v.1"/>
  </g>
}

view Saw(x: Int, y: Int) {
  <g transform="translate({x} {y})">
    <path
      d="M14-3l48 3v5l-4 4l-4-4l-4 4l-4-4l-4 4l-4-4l-4 4l-4-4l-4 4l-4-4l-4 4l-4-2z"
      fill="#dfe9f2"
    />
    <path d="M0-6h16v16H0z" fill="#b9743f"/>
    <path d="M7-1v6" stroke-width="3"/>
  </g>
}

view Flag() {
  <path d="M-80 0v-64" stroke="#d8b27a" stroke-width="2.6"/>
  <g transform="translate(-79 -64)" stroke="none"><Tricolor/></g>
}
