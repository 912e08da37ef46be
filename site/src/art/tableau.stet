// A mishap acted out in a little arch, in front of its witnesses.
import ../prophecy { Match }
import ./props { Backdrop, Foreground }
import ./sprite { Sprite }

// All of `matches` are of one mishap.
pub view Tableau(matches: [Match]) {
  first = matches.first() else return
  mishap = first.event.mishap
  witnesses = Set.of(matches.filter_map(found => found.event.witness)).keys()

  <svg
    class="tableau"
    class.grim={mishap.is_grim}
    data-deed={mishap.deed.name}
    data-subject={mishap.subject.name}
    viewBox="-170 -150 340 170"
    aria-hidden="true"
  >
    <g transform="translate(0 -50)">
      <g class="rays">
        for ray in 0..12 { <path d="M0 0L-28-240h56z" transform="rotate({ray * 30})"/> }
      </g>
    </g>
    <g transform="scale({if mishap.subject.kind == :family { 1.1 } else { 1.5 }})">
      if mishap.deed == :burn {
        <path
          class="flames"
          d="M-26 0q-16-26-2-50q2 12 9 14q-6-30 14-52q-1 22 11 30q4-10 13-15q-3 18 8 34q9 18-1 39z"
        />
      }
      if mishap == :toast_falls {
        <path class="splat" d="M-40 0q6-7 14-4l-9-9q10 0 15 9h40q5-9 15-10l-8 10q8-2 13 4z"/>
      }
      <Backdrop mishap={mishap}/>
      <g class="subject"><Sprite figure={mishap.subject} ledger={first.ledger}/></g>
      <Foreground mishap={mishap}/>
    </g>
    if mishap.deed == :sink {
      <path
        class="waves"
        d="M-110 2v-14q14 10 27 0q14 10 28 0q14 10 27 0q14 10 28 0q14 10 28 0q14 10 27 0q14 10 28 0q14 10 27 0v14z"
      />
    }
    <rect class="ground" x="-170" width="340" height="20"/>
    for index, witness in witnesses key index {
      <g transform="translate({if index == 0 { 126 } else { -126 }} 0)">
        <g class="witness"><Sprite figure={witness} ledger={first.ledger}/></g>
      </g>
    }
  </svg>
}
