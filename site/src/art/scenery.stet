// The house and its furniture. It's drawn tone on tone, so that figures and threads stand out.
import ../house { Room }

pub view Grounds() {
  <defs>
    <pattern id="slates" width="28" height="20" patternUnits="userSpaceOnUse">
      <path
        d="M0 0q7 14 14 0q7 14 14 0M-7 10q7 14 14 0q7 14 14 0q7 14 14 0"
        fill="none"
        stroke="#ffffff12"
        stroke-width="1.5"
      />
    </pattern>
    <pattern id="stripes" width="22" height="10" patternUnits="userSpaceOnUse">
      <rect width="9" height="10" fill="#ffffff09"/>
    </pattern>
  </defs>
  <circle cx="880" cy="190" r="78" fill="#ffd9a01c"/>
  <circle cx="880" cy="190" r="48" fill="#ffe3b0"/>
  <path class="cloud" d="M770 208q10-22 36-14q16-22 42-4q28-6 34 18z" fill="#b9849a"/>
  <path class="cloud late" d="M800 86q12-20 34-12q18-20 42-2q26-6 34 14z" fill="#6a5585"/>
  <path class="cloud late" d="M14 74q10-18 30-10q16-18 38-2q22-4 28 12z" fill="#5a4a78"/>
  <path
    d="M-300 350q90-60 170-10q80-40 160 10v270h-330zM760 400q50-84 110-46q60-62 130-26q150-50 300 30v262H760z"
    fill="#6d5477"
  />
  <path
    d="M-300 430q170-70 330-20v210h-330zM760 440q80-70 150-34q50-16 90-4q150-20 300 30v188H760z"
    fill="#3f4a5a"
  />
  <path d="M132 130V58h40v60zM620 118V58h40v72z" fill="#5a3438"/>
  <path
    d="M126 50h52v10h-52zM614 50h52v10h-52zM138 34h11v16h-11zM156 38h11v12h-11zM634 34h12v16h-12z"
    fill="#3a2329"
  />
  <path
    d="M2 232L196 36h400l194 196z"
    fill="#251f33"
    stroke="#141019"
    stroke-width="5"
    stroke-linejoin="round"
  />
  <path d="M2 232L196 36h400l194 196z" fill="url(#slates)"/>
  <circle cx="166" cy="172" r="19" fill="#f2c879" stroke="#141019" stroke-width="5"/>
  <circle cx="626" cy="172" r="19" fill="#463a5e" stroke="#141019" stroke-width="5"/>
  <path
    d="M147 172h38M166 153v38M607 172h38M626 153v38M396 36V8M382 16h28l-6-5m6 5l-6 5"
    fill="none"
    stroke="#141019"
    stroke-width="3"
  />
  <path d="M520 34q-9-12 2-17q2-9 10-6l8 3l-7 3q2 13-7 17l-16 2z" fill="#141019"/>
  <rect x="18" y="226" width="756" height="394" fill="#141019"/>
  <rect x="-300" y="608" width="1600" height="20" fill="#141019"/>
}

// The walls between rooms stop short of the floor, to leave a doorway.
pub view Walls() {
  <path
    class="walls"
    d="M24 230H768M24 420H768M24 230V610M768 230V478M272 230V288M520 230V288M272 420V478M520 420V478M248 230V50H544V230"
  />
  <path class="doorways" d="M272 290V398M520 290V398M272 480V588M520 480V588M768 480V588"/>
}

// Each room is drawn from its own top left corner.
pub view Furniture(room: Room) {
  <g class="furniture">
    match room {
      :kitchen => {
        <path
          class="shade"
          d="M18 168V96h84v72zM48 96V0h22v96zM150 168v-48h-6v-8h92v8h-6v48h-7v-48h-66v48z"
        />
        <path class="glow" d="M30 122h30v28H30z"/>
        <path class="line" d="M70 122h22v28H70zM130 44h100M148 44v14M180 44v10M212 44v16"/>
        <path
          class="tint"
          d="M137 69a11 11 0 1 0 22 0a11 11 0 1 0-22 0M165 69a15 15 0 1 0 30 0a15 15 0 1 0-30 0M204 60h16v20h-16zM76 96q-2-22 12-22t12 22z"
        />
      }
      :hall => {
        <path class="shade" d="M70 168v-21h19v-21h19v-21h19V84h19V63h19V42h19V21h19V0h30v168z"/>
        <path class="line" d="M70 147v-34L172 0M89 126V92M108 105V71M127 84V50M146 63V29M165 42V8"/>
        <path class="shade" d="M22 168V62q15-24 30 0v106z"/>
        <circle class="tint" cx="37" cy="72" r="10"/>
        <path class="line" d="M37 66v6l4 3M37 94v40"/>
      }
      :dining => {
        <path class="glow" d="M176 92V44q22-28 44 0v48z"/>
        <path
          class="line"
          d="M198 30v62M176 60h44M124 0v34M100 30q0 18 24 10q24 8 24-10M124 26v14"
        />
        <path
          class="shade"
          d="M56 168v-32h8v32zM184 168v-32h8v32zM20 168V92h7v42h18v34h-6v-26H27v26zM228 168V92h-7v42h-18v34h6v-26h12v26z"
        />
        <path
          class="tint"
          d="M46 112h156v26q-13 8-26 0q-13 8-26 0q-13 8-26 0q-13 8-26 0q-13 8-26 0q-13 8-26 0zM92 112q-8-22 12-22q14 0 14 10l10-6l-8 18z"
        />
      }
      :garden => {
        <path
          class="shade"
          d="M186 168l4-110h12l6 110zM146 40q-18-36 18-50q12-34 48-20q22 4 20 30v60q-30 18-52 0q-30 8-34-20z"
        />
        <path class="line" d="M4 52q92 30 186 14"/>
        <path class="tint" d="M50 63l30 6l6 14l-8 2l-3 22l-26-4l2-24l-8-4zM104 71h22v26h-22z"/>
        <path class="shade" d="M0 168v-26q14-18 30-4q16-16 32 2q12-6 18 10v18z"/>
        <ellipse cx="136" cy="158" rx="62" ry="9" fill="#7fb8c855"/>
      }
      :nursery => {
        <path class="glow" d="M166 94V46q22-28 44 0v48z"/>
        <path class="line" d="M188 32v62M166 62h44M0 28q40 26 80 4q34 18 70-14M144 158q44 22 88 0"/>
        <path
          class="tint"
          d="M16 37l16 5l-12 14zM46 41l16-3l-5 18zM92 37l16 1l-9 16zM120 35l14-6v18zM24 122h86v18H24z"
        />
        <path
          class="shade"
          d="M16 168V92h8v48h86v-28h8v56h-8v-18H24v18zM160 162l8-34h32l6-24l18 10l-2 9l-9-2l3 41h-7l-9-20h-22l-10 20z"
        />
      }
      :landing => {
        <path
          class="line"
          d="M44 168L74 0M70 168L100 0M49 140h26M54 112h26M59 84h26M64 56h26M69 28h26M170 168v-44h66v44M186 124v44M203 124v44M220 124v44"
        />
        <path class="shade" d="M186 36h44v58h-44z"/>
        <path
          class="tint"
          d="M199 58a9 9 0 1 0 18 0a9 9 0 1 0-18 0M192 88q16-32 32 0zM116 54l56-12l1 4l-56 12zM150 32q20-8 26 4l-8 8l10 12q-8 14-24 8z"
        />
      }
      :bathroom => {
        <path
          class="tint"
          d="M34 112h132q0 44-34 44l6 12h-10l-6-12H78l-6 12H62l6-12q-34 0-34-44zM48 56a16 22 0 1 0 32 0a16 22 0 1 0-32 0"
        />
        <path class="shade" d="M190 168V58q21-24 42 0v110z"/>
        <path
          class="line"
          d="M211 46V0M190 84h-40v18M190 130h42M108 98a5 5 0 1 0 1 0M122 84a3 3 0 1 0 1 0"
        />
        <circle class="glow" cx="211" cy="82" r="9"/>
      }
      :attic => {
        <path class="glow" d="M196 22h56l8 42h-56z"/>
        <path class="line" d="M224 22l8 42M0 60q30-6 40-60M0 36q18-2 22-36M0 0l44 50"/>
        <path class="shade" d="M18 158v-34q34-22 68 0v34zM222 158v-44h58v44zM234 114V88h36v26z"/>
        <path
          class="line"
          d="M18 132h68M52 128v12M222 114l58 44M280 114l-58 44M244 88l-6-14M256 88l4-16"
        />
      }
    }
  </g>
}

pub view Tricolor() {
  <g class="hat">
    <rect width="12" height="24" fill="#3f63d0"/>
    <rect x="12" width="12" height="24" fill="#fff"/>
    <rect x="24" width="12" height="24" fill="#e04848"/>
  </g>
}
