// The family and the animals. Each is drawn standing at the origin.

view Face(y: Int, skin: Literal = "#f4cfae") {
  <circle cy={y} r="14" fill={skin}/>
  <circle class="dot" cx="-5" cy={y - 1} r="1.7"/>
  <circle class="dot" cx="5" cy={y - 1} r="1.7"/>
}

pub view Lord() {
  <path d="M-12-32h10v28h-10zM2-32h10v28H2z" fill="#8d8798"/>
  <path d="M-18 0q0-6 16-6v6zM18 0q0-6-16-6v6z" fill="#2b2230"/>
  <path d="M-12-76q-16 22-12 54l14-6h20l14 6q4-32-12-54z" fill="#a9663f"/>
  <path d="M-8-76q-8 26-3 46h22q5-20-3-46z" fill="#efdcae"/>
  <path d="M-7-74l14 7v-7l-14 7z" fill="#3d6f8c"/>
  <path d="M-13-96q-9 8-3 18h32q6-10-3-18z" fill="#d9d4cf"/>
  <Face y={-89}/>
  <circle cx="5" cy="-90" r="4.6" fill="none" stroke-width="1.2"/>
  <path d="M0-84q-9-3-14 5q8 4 14-2q6 6 14 2q-5-8-14-5z" fill="#f2eeea" stroke-width="1.2"/>
}

pub view Lady() {
  <path d="M-8-76l2 22Q-24-30-24 0h48q0-30-18-54l2-22z" fill="#bfa8dc"/>
  <path d="M-21-16q10 8 21 0q11 8 21 0M-6-54H6" fill="none"/>
  <path d="M-8-74q-12 14 6 24M8-74q12 14-6 24" fill="none"/>
  <circle cy="-106" r="8" fill="#4a2f3a"/>
  <Face y={-88} skin="#fdf6f2"/>
  <path d="M-15-86q-2-19 15-18q17-1 15 18q-5-12-15-12t-15 12z" fill="#4a2f3a"/>
  <path d="M-2-81h4" stroke="#c2455a"/>
}

pub view Heir() {
  <path d="M-8-16h6V0h-8zM2-16h6l2 16H2z" fill="#f7f0e2"/>
  <path d="M-11-26h22v12h-22z" fill="#35558c"/>
  <path d="M-8-48q-9 10-8 24h32q1-14-8-24z" fill="#f7f0e2"/>
  <path d="M-11-46L0-33l11-13z" fill="#35558c"/>
  <path d="M-14-50q-10-4-4-12q-4-11 7-12q4-9 11-4q8-5 11 4q11 1 7 12q6 8-4 12z" fill="#ffcf3f"/>
  <Face y={-57}/>
  <path d="M-13-63q2-11 13-10q11-1 13 10q-5 3-8-2q-5 5-9 0q-4 5-9 2z" fill="#ffcf3f"/>
  <path d="M-4-51q4 4 8 0" fill="none" stroke-width="1.4"/>
}

pub view Uncle() {
  <path d="M-12-30h10v30h-15l5-6zM2-30h10v24l5 6H2z" fill="#f2eeea"/>
  <path d="M-14-72q-16 24-8 48h44q8-24-8-48z" fill="#3f63b0"/>
  <path d="M-24-66q2-10 13-7v7zM24-66q-2-10-13-7v7z" fill="#ffcf3f"/>
  <path d="M-6-50v.1M6-50v.1M-6-41v.1M6-41v.1M-6-32v.1M6-32v.1" stroke="#ffcf3f" stroke-width="4"/>
  <Face y={-84} skin="#f0b596"/>
  <path d="M-14-84q-3 26 14 28q17-2 14-28q-6 7-14 5q-8 2-14-5z" fill="#f2eeea"/>
  <circle cy="-81" r="3.2" fill="#dd6a5e" stroke-width="1"/>
  <path d="M-25-92q12-4 14-14q11-8 22 0q2 10 14 14q-25-4-50 0z" fill="#26305c" stroke="#ffcf3f"/>
}

pub view Dowager() {
  <path d="M27 0v-44q0-7-7-5" fill="none" stroke="#d8b27a" stroke-width="3"/>
  <path d="M-9-68q-9 10-5 22Q-28-26-25 0h48q2-26-10-46q4-12-4-22z" fill="#2e2838" stroke="#9c90b4"/>
  <path d="M-9-64q9 20 18 0" fill="none" stroke="#fff" stroke-width="3" stroke-dasharray="0.1 4"/>
  <circle cy="-85" r="16" fill="#e9e6f2"/>
  <Face y={-79} skin="#ecd2bd"/>
  <path d="M-14-82q2-13 14-12q12-1 14 12q-14-12-28 0z" fill="#e9e6f2" stroke-width="1.2"/>
  <path d="M-4-71q4-3 8 0" fill="none" stroke-width="1.4"/>
  <path d="M-11-96l-2-10l8 4l5-9l5 9l8-4l-2 10z" fill="#c8ecf5"/>
}

pub view Ghost() {
  <g class="hovering" opacity="0.85">
    <path d="M-14-68q-12 30-8 58l9-8l7 10l7-10l8 10l6-10l8 6q2-28-9-56z" fill="#c5efe2"/>
    <path
      d="M-18-48q18 22 38 4"
      fill="none"
      stroke="#5c8a84"
      stroke-width="3.5"
      stroke-dasharray="3 5"
    />
    <path d="M-20-72l5 7l5-3l5 5l5-4l5 4l5-5l5 3l5-7q-20-10-40 0z" fill="#f4fffb"/>
    <Face y={-87} skin="#dcf8ef"/>
    <ellipse class="dot" cy="-80" rx="2.2" ry="3.2"/>
  </g>
}

pub view Bishop() {
  <path d="M29 0v-84q0-11-8-10q-7 2-4 9q3 3 6-1" fill="none" stroke="#ffcf3f" stroke-width="3"/>
  <path d="M-11-66q-20 26-13 66h48q7-40-13-66z" fill="#a04a9c"/>
  <path d="M-11-66q-17 20-15 46q26 10 52 0q2-26-15-46z" fill="#f7f0e2"/>
  <path d="M-11-66l-3 52h7l3-50zM11-66l3 52h-7l-3-50z" fill="#ffcf3f" stroke-width="1.2"/>
  <Face y={-76} skin="#f6c3ae"/>
  <path d="M-4-70q4 4 8 0M-6-65q6 3 12 0" fill="none" stroke-width="1.2"/>
  <g transform="translate(0 -86) scale(1.15)"><Miter/></g>
}

pub view Miter() {
  <path d="M-10 1q-6-14 10-24q16 10 10 24z" fill="#fffdf5" stroke-width="1.5"/>
  <path d="M0-17v14M-5-11H5" stroke="#d9a21b" stroke-width="2.6"/>
}

pub view Cousin() {
  <path d="M0-104q-24 2-27 66l27-8l27 8q-3-64-27-66z" fill="#dfe6f5" stroke-width="1.2"/>
  <path d="M-9-74l2 20Q-27-34-26 0h52q1-34-19-54l2-20z" fill="#fffdf5"/>
  <path
    d="M-24-14q6 7 12 0q6 7 12 0q6 7 12 0q6 7 12 0M-9-72q-11 14 5 22M9-72q11 14-5 22"
    fill="none"
    stroke-width="1.3"
  />
  <path d="M0-46l-3 12M0-46l3 12" stroke="#4f9a52" stroke-width="2.4"/>
  <g fill="#f78fb0" stroke-width="1.2">
    <circle cx="-5" cy="-49" r="4.4"/>
    <circle cx="5" cy="-49" r="4.4"/>
    <circle cy="-55" r="4.4"/>
  </g>
  <circle cy="-87" r="16.5" fill="#c9622e"/>
  <Face y={-85}/>
  <path d="M-14-87q2-14 14-13q12-1 14 13q-9-2-14-8q-5 6-14 8z" fill="#c9622e" stroke-width="1.2"/>
  <path d="M-5-80h10q-5 8-10 0z" fill="#fff" stroke-width="1.2"/>
  <g transform="translate(0 -99)"><Garland/></g>
}

pub view Garland() {
  <g fill="#fffdf5" stroke-width="1.2">
    <circle cx="-8" cy="-2" r="4.4"/>
    <circle cx="8" cy="-2" r="4.4"/>
    <circle cy="-5" r="4.8"/>
  </g>
  <path d="M-8-2v.1M8-2v.1M0-5v.1" stroke="#f0729a" stroke-width="3.2"/>
}

pub view Cat() {
  <path d="M12-3q20 0 15-24" fill="none" stroke="#eb9440" stroke-width="6"/>
  <path d="M-15 0q-5-30 15-32q20 2 15 32z" fill="#eb9440"/>
  <path d="M-6 0q-3-18 6-22q9 4 6 22z" fill="#fbe8cd" stroke="none"/>
  <path d="M-13-41l-1-14l9 7h10l9-7l-1 14q3 16-13 16t-13-16z" fill="#eb9440"/>
  <path d="M-9-39h6M3-39h6M-2-33l2 1l2-1" fill="none"/>
  <path d="M-10-33l-10 1M10-33l10 1" stroke="#fbe8cd" stroke-width="1"/>
}

pub view Goose() {
  <path d="M-4-12V0h-7M6-12V0H0" fill="none" stroke="#f59a33" stroke-width="3"/>
  <path d="M-6-54l-15 4l15 4z" fill="#f59a33"/>
  <path
    d="M-7-48q-3-13 8-12q8 1 6 12q-5 12 0 15q10 2 19-5q2 28-24 28q-22-1-18-19q3-8 9-19z"
    fill="#faf7f0"
  />
  <path d="M-2-25q10 10 19-3M-3-56l5 2" fill="none" stroke-width="1.4"/>
  <circle class="dot" cx="-1" cy="-52" r="1.6"/>
}

pub view Tortoise() {
  <path d="M-14-9l-2 9h9l2-9zM9-9l1 9h9l-2-9zM21-11l8 4l-9 1z" fill="#b9bd7c"/>
  <path d="M-15-9q-8 0-9-7q-10 1-9-7q2-7 10-5q5 2 5 9l6 2z" fill="#b9bd7c"/>
  <path d="M-18-9q0-24 20-24t20 24z" fill="#8a6a3c"/>
  <path d="M-5-25h14l4 8l-4 8H-5l-4-8z" fill="#b8934f" stroke-width="1.2"/>
  <path d="M-5-25l-3-5M9-25l3-5M-9-17h-8M13-17h8M-32-20h5" fill="none" stroke-width="1.2"/>
  <path d="M-20-10h44v4h-44z" fill="#d8b27a" stroke-width="1.4"/>
  <circle class="dot" cx="-26" cy="-24" r="1.5"/>
}
