// The things about the house. Each is drawn resting at the origin.

view Plate() {
  <path class="plate" d="M-24-6h48q-4 6-12 6h-24q-8 0-12-6z" fill="#dfe9f2"/>
}

pub view Toast(is_toasted: Bool) {
  <Plate/>
  <path
    d="M-17-6v-26q-8-14 7-17h20q15 3 7 17v26z"
    fill={if is_toasted { "#a85f22" } else { "#dcbb8a" }}
  />
  <path
    d="M-12-10v-23q-6-9 4-11h16q10 2 4 11v23z"
    fill={if is_toasted { "#f2b53d" } else { "#fbf1da" }}
    stroke="none"
  />
  if is_toasted {
    <path class="butter" d="M-6-32l11-2l2 10l-11 2z" fill="#fff2a8" stroke-width="1"/>
  }
}

pub view Duck() {
  <path d="M-13-33l-12 3l12 5z" fill="#f0722e"/>
  <path d="M-10-21q-10-20 6-21q15 1 9 18q10 3 18-6q4 30-22 30q-22 0-19-13q1-6 8-8z" fill="#ffdc4a"/>
  <path d="M-3-14q8 9 16-2" fill="none" stroke-width="1.4"/>
  <circle class="dot" cx="-7" cy="-33" r="1.8"/>
}

pub view Biscuit() {
  <Plate/>
  <circle cy="-24" r="18" fill="#d08a45"/>
  <circle cy="-24" r="13" fill="none" stroke="#a4622a" stroke-dasharray="2 4"/>
  <path d="M-5-29v.1M5-29v.1M0-24v.1M-5-19v.1M5-19v.1" stroke="#7c431a" stroke-width="2.6"/>
}

pub view Egg() {
  <path d="M-13-24q0-24 13-24t13 24z" fill="#f6dfc0"/>
  <path d="M-15-25h30q0 14-11 17q0 5 8 8h-24q8-3 8-8q-11-3-11-17z" fill="#8fc0e8"/>
  <path d="M-11-18h22" stroke="#fff"/>
}

pub view Rose() {
  <path d="M0-18v-22" stroke="#6fbb6a" stroke-width="3"/>
  <path d="M0-25q4-11 15-9q-3 11-15 9zM0-28q-5-8-14-5q4 9 14 5z" fill="#6fbb6a" stroke-width="1.2"/>
  <path d="M-13-20h26l-4 20H-9z" fill="#cf7448"/>
  <path d="M-12-54q6-7 12-3q6-4 12 3q2 16-12 16t-12-16z" fill="#f78fb0"/>
  <path d="M-10-52q12 2 14 13M10-52q-6 1-10 5" fill="none" stroke-width="1.2"/>
}

pub view Candle() {
  <circle class="flame" cy="-50" r="14" fill="#ffd98033" stroke="none"/>
  <path d="M-6-6v-35h12v35z" fill="#fffdf5"/>
  <path d="M-17-7h34q-4 7-10 7H-7q-6 0-10-7zM15-7q10-10 9 0q-2 5-10 3" fill="#d9ab4a"/>
  <path class="flame" d="M0-42q-9-6 0-18q9 12 0 18z" fill="#ffb938" stroke="none"/>
}

pub view Souffle(is_pale: Bool) {
  <path
    d="M-17-20q-10-18 3-21q4-8 14-5q10-3 14 5q13 3 3 21z"
    fill={if is_pale { "#fffdf8" } else { "#a5643c" }}
  />
  <path d="M-19-21h38l-3 21h-32z" fill="#e9e2d6"/>
  <path d="M-10-17v13M-3-17v13M4-17v13M11-17v13" stroke-width="1"/>
}

pub view Concertina(is_pale: Bool) {
  <path
    d="M-16-32l4-5l4 5l4-5l4 5l4-5l4 5l4-5l4 5v27l-4 5l-4-5l-4 5l-4-5l-4 5l-4-5l-4 5l-4-5z"
    fill={if is_pale { "#fffdf8" } else { "#4fa58f" }}
  />
  <path d="M-8-32v27M0-32v27M8-32v27" stroke-width="1"/>
  <path
    d="M-24-31l8-5V0l-8-5zM24-31l-8-5V0l8-5z"
    fill={if is_pale { "#eee6da" } else { "#b9743f" }}
  />
}

pub view Sock(is_holy: Bool) {
  <path d="M-2-46h18v32q0 14-12 14h-16q-10-1-8-9q2-6 18-9z" fill="#86cbb2"/>
  <path d="M-1-39h16M-1-31h16M-1-23h16" stroke="#fdf6e3" stroke-width="3" stroke-linecap="butt"/>
  <path d="M-11-15q5 7 0 15" fill="none"/>
  if is_holy {
    <circle class="dot" cx="8" cy="-9" r="4"/>
    <circle class="dot" cx="-14" cy="-7" r="3"/>
    <circle class="dot" cx="5" cy="-27" r="2.6"/>
  }
}

pub view Pudding() {
  <Plate/>
  <path d="M-19-6q-6-36 19-36t19 36z" fill="#8a4f30"/>
  <path d="M-17-29q4-13 17-13t17 13q-4 6-7 0q-4 10-9 1q-5 7-8-1q-5 6-10 0z" fill="#fff6e0"/>
  <path d="M-11-17v.1M0-13v.1M10-18v.1" stroke-width="3.4"/>
  <path d="M0-42l-10-6l3 7zM0-42l10-7l-2 8z" fill="#6fbb6a" stroke-width="1"/>
}

pub view Cards() {
  <path
    d="M-25 0l8-19l9 19zM-8 0l8-19L8 0zM8 0l9-19l8 19zM-17-19l9-19l8 19zM0-19l8-19l9 19zM-8-38l8-19l8 19z"
    fill="#fffdf5"
    stroke-width="1.4"
  />
  <path d="M-21-19h42M-12-38h24" stroke="#fffdf5"/>
  <path d="M-17-6v.1M17-6v.1M0-44v.1M8-25v.1" stroke="#d2384a" stroke-width="4"/>
  <path d="M0-6v.1M-8-25v.1" stroke-width="4"/>
}

pub view Cornerstone() {
  <path d="M-23 0v-36l6-6h40v36l-6 6z" fill="#b4afa8"/>
  <path d="M-23-36h40V0M17-36l6-6M-18-36l4 7l-3 5" fill="none" stroke-width="1.4"/>
  <path d="M-11-29H7v12q0 8-9 11q-9-3-9-11z" fill="#d9d4cb" stroke-width="1.2"/>
  <path d="M-6-24h8M-2-24v11"/>
}

pub view Cheese(is_holy: Bool) {
  <path d="M-25-4h50v4h-50z" fill="#b9743f" stroke-width="1.4"/>
  <path d="M-22-4v-16l44-7v23z" fill="#ffd766"/>
  <path d="M-22-20l30-15q11 1 14 8z" fill="#ffeaa6"/>
  if is_holy {
    <g fill="#b9791f" stroke-width="1">
      <circle cx="-13" cy="-12" r="3.4"/>
      <circle cx="0" cy="-17" r="2.6"/>
      <circle cx="4" cy="-9" r="2.2"/>
      <circle cx="14" cy="-16" r="4.4"/>
    </g>
  }
}

pub view Teapot() {
  <path d="M15-26q14-2 12 9q-2 8-13 9" fill="none" stroke="#5b8fd0" stroke-width="4"/>
  <path d="M-15-8q-9-2-10-12l-5-9h6l9 9z" fill="#8fc0e8"/>
  <path d="M-10 0q-10-6-9-16q1-13 10-16h18q9 3 10 16q1 10-9 16z" fill="#8fc0e8"/>
  <path d="M-10-32q10-9 20 0z" fill="#5b8fd0"/>
  <circle cy="-38" r="3" fill="#fffdf5" stroke-width="1.3"/>
  <path d="M-10-20v.1M0-23v.1M10-20v.1M-5-10v.1M6-10v.1" stroke="#fffdf5" stroke-width="4.4"/>
}

pub view Jelly() {
  <Plate/>
  <path d="M-20-6l2-13q1-4 5-4l1-9q1-3 4-3q1-6 8-6t8 6q3 0 4 3l1 9q4 0 5 4l2 13z" fill="#ee4a6e"/>
  <path
    d="M-13-23h26M-8-35H8M-8-19l-1 13M0-19v13M8-19l1 13"
    fill="none"
    stroke="#a81f45"
    stroke-width="1.3"
  />
  <path d="M-14-17l-1 7M-7-31v4" stroke="#ffc4d2" stroke-width="2.4"/>
}
