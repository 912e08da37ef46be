// Any figure, wearing whatever has been bestowed on it.
import ../cast { Figure }
import ../marks { Ledger, Mark }
import ./people
import ./things

// Where a hat sits.
pub table stature(figure: Figure) -> Int {
  :lord or :lady or :uncle or :dowager or :ghost or :bishop or :cousin => 102
  :heir                                       => 74
  :goose or :rose or :candle or :cards        => 56
  :cat or :toast or :egg or :sock or :souffle => 46
  :duck or :biscuit or :pudding or :cornerstone or :concertina => 39
  :teapot or :jelly                           => 39
  :tortoise or :cheese                        => 31
}

// A figure's hats are stacked, so each needs a height. Some marks change its color instead.
table hat_height(mark: Mark) -> Int {
  :master or :house or :holy            => 20
  :admiral or :crowned or :last_of_line => 14
  :departed or :mourner or :eldest or :fallen or :bride => 11
  else                                  => 0
}

pub view Sprite(figure: Figure, ledger: Ledger) {
  live marks =
    ledger.entries.filter(entry => entry.bearer == :figure(figure)).map(entry => entry.mark)

  <g class="sprite">
    match figure {
      :lord => <people.Lord/>
      :lady => <people.Lady/>
      :heir => <people.Heir/>
      :uncle => <people.Uncle/>
      :dowager => <people.Dowager/>
      :ghost => <people.Ghost/>
      :bishop => <people.Bishop/>
      :cousin => <people.Cousin/>
      :cat => <people.Cat/>
      :goose => <people.Goose/>
      :tortoise => <people.Tortoise/>
      :toast => <things.Toast is_toasted={@marks.has(:golden)}/>
      :duck => <things.Duck/>
      :biscuit => <things.Biscuit/>
      :egg => <things.Egg/>
      :rose => <things.Rose/>
      :candle => <things.Candle/>
      :souffle => <things.Souffle is_pale={@marks.has(:pale)}/>
      :concertina => <things.Concertina is_pale={@marks.has(:pale)}/>
      :sock => <things.Sock is_holy={@marks.has(:holy)}/>
      :pudding => <things.Pudding/>
      :cards => <things.Cards/>
      :cornerstone => <things.Cornerstone/>
      :cheese => <things.Cheese is_holy={@marks.has(:holy)}/>
      :teapot => <things.Teapot/>
      :jelly => <things.Jelly/>
    }
    for index, mark in @marks key index {
      lift = stature(figure) + @marks[..index].sum(lower => hat_height(lower))
      <g transform="translate(0 {-lift})">
        <g class="hat" data-mark={mark.name}><Hat mark={mark}/></g>
      </g>
    }
  </g>
}

view Hat(mark: Mark) {
  match mark {
    :master => {
      <path
        d="M-15 1q15-5 30 0l-6-5l2-17h-22l2 17z"
        fill="#2b2533"
        stroke="#b8aecb"
        stroke-width="1.3"
      />
      <path d="M-8-6H8" stroke="#ffcf3f" stroke-width="3"/>
    }
    :admiral => <path
      d="M-20 1q10-3 11-11q9-7 18 0q1 8 11 11q-20-4-40 0z"
      fill="#26305c"
      stroke="#ffcf3f"
    />
    :crowned => <path d="M-10 2l-3-15l8 6l5-9l5 9l8-6l-3 15z" fill="#ffcf3f"/>
    :fallen => <path d="M-15-1l27-8l2 7l-27 8z" fill="#fffdf5" stroke-width="1.3"/>
    :departed => <ellipse cy="-7" rx="13" ry="4" fill="none" stroke="#fff0a8" stroke-width="2.6"/>
    :mourner => <path
      d="M0-5l-12-6v12l24-12v12z"
      fill="#17121d"
      stroke="#b8aecb"
      stroke-width="1.2"
    />
    :eldest => {
      <path d="M-15-11h30V1h-30z" fill="#ead9ae" stroke-width="1.2"/>
      <text class="tag" y="-2">"1750"</text>
    }
    :last_of_line => <path d="M3 4l1-18h7l1 18l-4.5-8z" fill="#dcb075" stroke-width="1.3"/>
    :house => <path d="M0 1v-22l20 6l-20 6" fill="#c9a3f0" stroke="#ead9ae" stroke-width="1.5"/>
    :holy => <people.Miter/>
    :bride => {
      <path
        d="M-7-3q-12 2-13 22l9-4q-1-9 4-14zM7-3q12 2 13 22l-9-4q1-9-4-14z"
        fill="#ffffffd0"
        stroke-width="1"
      />
      <people.Garland/>
    }
    else => {}
  }
}

// A figure by itself, scaled to fill a small square.
pub view Portrait(figure: Figure, ledger: Ledger) {
  hats = ledger.entries
    .filter(entry => entry.bearer == :figure(figure))
    .sum(entry => hat_height(entry.mark))
  size = max(stature(figure) + hats, 50) + 22

  <svg class="portrait" viewBox="{-size / 2} {7 - size} {size} {size}" aria-hidden="true">
    <Sprite figure={figure} ledger={ledger}/>
  </svg>
}
