// The staff's faces, drawn on a square of 64 units.
import ../rules/worker { Worker }

// Each is an outline behind the head and one in front of it. A hat counts as a hairdo.
table Hairdo | back: Str                       | front: Str {
  bun        | "M24 12a8 8 0 1 1 16 0z"        | "M15 32C13 6 51 6 49 32C44 28 36 24 32 18C28 24 20 28 15 32"
  cap        | ""                              | "M15 25C12 6 50 4 49 21L57 25z"
  long       | "M13 58V28C13 4 51 4 51 28V58z" | "M15 32C13 6 51 6 49 32C42 27 30 25 25 18C23 24 19 29 15 32"
  bald       | "M11 30a6 8 0 0 1 9-9h24a6 8 0 0 1 9 9l-4 8H15z" | ""
  helmet     | ""                              | "M10 25v-4h4C15 1 49 1 50 21h4v4z"
  curls      | "M14 42a9 9 0 0 1-5-15A10 10 0 0 1 17 11A10 10 0 0 1 32 5A10 10 0 0 1 47 11A10 10 0 0 1 55 27a9 9 0 0 1-5 15z" | "M16 27C16 8 48 8 48 27C40 19 24 19 16 27"
  toque      | ""                              | "M17 23V15C6 12 13 0 23 4C27-1 37-1 41 4C51 0 58 12 47 15V23z"
  spikes     | ""                              | "M15 30L12 14l7 2l2-10l7 6l6-9l4 9l9-5l-1 9l6 1l-3 13l-5-8H21z"
  bob        | "M12 46V28C12 4 52 4 52 28V46z" | "M15 25C15 6 49 6 49 25z"
}

table Trim | outline: Str {
  plain    | ""
  glasses  | "M19 33a5.5 5.5 0 1 0 11 0a5.5 5.5 0 1 0-11 0M34 33a5.5 5.5 0 1 0 11 0a5.5 5.5 0 1 0-11 0M30 33h4"
  mustache | "M32 38c-4-2-7 3-11 1c2 5 8 4 11 2c3 2 9 3 11-2c-4 2-7-3-11-1"
}

data Look { skin: Literal, hair: Literal, coat: Literal, hairdo: Hairdo, trim: Trim }

fn look(skin: Literal, hair: Literal, coat: Literal, hairdo: Hairdo, trim: Trim = :plain) -> Look {
  Look { skin, hair, coat, hairdo, trim }
}

table look_of(worker: Worker) -> Look {
  :mabel  => look("#f6d2b8", "#b9b3c4", "#8a5aa6", :bun, trim: :glasses)
  :otto   => look("#eab48f", "#51463f", "#3f5f86", :cap, trim: :mustache)
  :priya  => look("#c68a5c", "#241a1c", "#e9eef0", :long, trim: :glasses)
  :cedric => look("#f3cdb0", "#8a6a48", "#5b6650", :bald, trim: :glasses)
  :dot    => look("#f2c4a2", "#c8402f", "#d9a53a", :cap)
  :femi   => look("#8d5a3b", "#f5c431", "#ee7b2b", :helmet)
  :greta  => look("#f7cfb4", "#d4692c", "#6b4a38", :bun)
  :hugo   => look("#eebd9a", "#ffffff", "#a8323e", :toque, trim: :mustache)
  :ines   => look("#dba377", "#4a2a1c", "#2f8f83", :long)
  :jun    => look("#f0cba0", "#22222c", "#4d9be0", :spikes)
  :walter => look("#a9714b", "#e8e4de", "#7a5c3a", :bald, trim: :mustache)
  :lola   => look("#9a6240", "#2c1a17", "#e0508c", :curls)
  :nigel  => look("#f1d6c2", "#27345c", "#27345c", :helmet, trim: :mustache)
  :yuki   => look("#f5d7b2", "#1f1c26", "#7fae5a", :bob)
}

// The face smiles or scowls by `mood`, as far as 4 either way.
pub view Portrait(worker: Worker, mood: Int = 0) {
  live style = look_of(worker)
  live smile = mood.clamp(-4, 4)
  live frown = max(-@smile, 0)

  <svg class="portrait" viewBox="0 0 64 64" aria-hidden="true">
    <path class="inked" d={@style.hairdo.back} fill={@style.hair}/>
    <path class="inked" d="M9 65c0-19 46-19 46 0z" fill={@style.coat}/>
    <ellipse class="inked" cx="32" cy="33" rx="16.5" ry="19" fill={@style.skin}/>
    <path class="inked" d={@style.hairdo.front} fill={@style.hair}/>
    <path class="cheeks" d="M21 40h.1M43 40h.1"/>
    <path class="eyes" d="M24.5 33h.1M39.5 33h.1"/>
    if @frown > 0 {
      <path class="line scowl" d="M21 27l7 {@frown}M43 27l-7 {@frown}"/>
    }
    <path class="line" d="M26 {45 + @frown / 2}q6 {@smile * 2} 12 0"/>
    <path class={@style.trim.name} d={@style.trim.outline}/>
  </svg>
}
