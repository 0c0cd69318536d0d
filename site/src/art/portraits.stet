// Each hero's profile on a medallion, which is 80 units across and centered on the origin.
import ../rules/heroes { Hero }

table Hair | outline: Str {
  curls    | "M12 -14 a5 5 0 0 0 -3 -9 a6 6 0 0 0 -10 -4 a6 6 0 0 0 -11 2 a6 6 0 0 0 -8 8 a6 6 0 0 0 -3 11 a6 6 0 0 0 4 10 a5 5 0 0 0 9 3 L-7 -4 a4 4 0 0 0 6 -5 a5 5 0 0 0 7 -4 a4 4 0 0 0 6 -1z"
  bun      | "M13 -14 C8 -30 -14 -29 -20 -15 a9 9 0 1 0 -1 14 Q-17 9 -9 9 C-9 -4 4 -6 13 -14z"
  ponytail | "M13 -14 C8 -29 -10 -28 -17 -20 C-34 -26 -28 0 -35 10 C-22 8 -22 -4 -21 -9 Q-20 6 -10 8 C-9 -4 4 -8 13 -14z"
  long     | "M13 -14 C8 -30 -18 -30 -22 -8 C-24 6 -22 16 -28 26 Q-14 32 -6 22 C-10 8 -4 -8 13 -14z"
  veil     | "M14 -17 C4 -33 -22 -30 -25 -6 L-29 27 Q-18 38 -2 39 C-6 16 -6 -8 14 -17z"
  bald     | "M-6 -7 Q-12 -13 -20 -12 Q-24 4 -11 11 Q-6 2 -6 -7z"
  helmet   | "M15 -11 C12 -30 -18 -30 -21 -8 L-25 14 L-8 11 L-5 -9z M-2 -26 L12 -36 C-10 -44 -36 -24 -34 4 L-25 -8 Q-20 -24 -2 -26z"
}

data Looks { hair: Hair, has_beard: Bool = false, is_gray: Bool = false, has_band: Bool = false }

table looks_of(hero: Hero) -> Looks {
  :philon   => Looks { hair: :curls }
  :kallisto => Looks { hair: :ponytail, has_band: true }
  :ianthe   => Looks { hair: :bun, has_band: true }
  :melitta  => Looks { hair: :long }
  :chloe    => Looks { hair: :ponytail }
  :kreon    => Looks { hair: :bald, has_beard: true, is_gray: true }
  :myrrine  => Looks { hair: :veil }
  :nikias   => Looks { hair: :curls, has_beard: true }
  :drakon   => Looks { hair: :helmet, has_beard: true }
  :phoebe   => Looks { hair: :long, has_band: true }
  :theseus  => Looks { hair: :curls, has_beard: true, is_gray: true, has_band: true }
}

// No two heroes in a party have the same color.
pub table color_of(hero: Hero) -> Literal {
  :philon or :ianthe or :chloe or :nikias or :phoebe => "#5fd0bd"
  :kallisto or :melitta or :myrrine or :theseus      => "#e9a3d8"
  :kreon or :drakon                                  => "#c3d96b"
}

pub view Portrait(hero: Hero) {
  live looks = looks_of(hero)

  <g class="portrait" class.gray={@looks.is_gray}>
    <circle r="40" fill={color_of(hero)}/>
    <path
      class="skin"
      d="M-17 36 L-10 14 C-20 6 -22 -6 -18 -14 C-12 -27 8 -27 12 -14 L13 -8 L20 4 L14 6 L15 10 L12 12 L14 14 C14 20 10 22 4 21 L4 27 L12 38 Q-3 43 -17 36z"
    />
    if @looks.has_beard {
      <path
        class="locks"
        d="M-7 -3 Q-2 10 8 8 L15 8 L15 11 L8 13 L15 14 Q21 24 19 31 Q-10 26 -7 -3z"
      />
    }
    <path class="locks" d={@looks.hair.outline}/>
    if @looks.has_band { <path class="band" d="M9 -19 Q-8 -17 -20 -5"/> }
    <path class="eye" d="M3 -3 q4 -3.5 8 0 q-4 2.5 -8 0z"/>
    <circle class="rim" r="40"/>
  </g>
}

// A portrait that stands by itself, outside any other drawing.
pub view PortraitIcon(hero: Hero) {
  <svg class="portrait-icon" viewBox="-43 -43 86 86" aria-hidden="true">
    <Portrait hero={hero}/>
  </svg>
}
