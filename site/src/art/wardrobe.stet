// What each kind of relative looks like. Where there's a choice, their `looks` number makes it.
import ../rules/occasions { Occasion }
import ../rules/roles { Role }

// Hair has a shape behind the head, and another over the forehead.
pub table Hair | back: Str                   | front: Str {
  short        | ""                          | "M-35-4q-6-38 33-38q42-2 37 38q-5-10-8-19q-24 4-48-3q-10 8-14 22z"
  quiff        | ""                          | "M-35-4q-7-30 14-35q16-16 44-8q-3 4-4 7q20 8 16 36q-5-10-8-19q-26-4-54 0q-5 8-8 19z"
  curls        | "M-36 14a14 14 0 0 1-9-24a15 15 0 0 1 8-24a16 16 0 0 1 23-13a17 17 0 0 1 28 0a16 16 0 0 1 23 13a15 15 0 0 1 8 24a14 14 0 0 1-9 24z" | "M-33-14q2-26 33-26t33 26q-8 0-11-11q-10 5-22-2q-12 7-22 2q-3 11-11 11z"
  long         | "M-38-8q0-35 38-35t38 35q2 36 8 56q-46 16-92 0q6-20 8-56z" | "M-36 0q-4-41 36-41t36 41q-8-20-30-29q-16 12-34 11q-6 8-8 18z"
  bob          | "M-41-6q0-37 41-37t41 37q5 24-3 34h-76q-8-10-3-34z" | "M-36-4q-2-37 36-37t36 37q-6-8-8-19h-56q-2 11-8 19z"
  bun          | "M-16-42a17 15 0 1 1 32 0z" | "M-36 0q-4-41 36-41t36 41q-6-22-36-30q-30 8-36 30z"
  bunches      | "M-30-22q-26-14-28 22q20 4 28-22zM30-22q26-14 28 22q-20 4-28-22z" | "M-35-4q-3-37 35-37t35 37q-10-18-35-25q-25 7-35 25z"
  tuft         | ""                          | "M-10-33q-6-14 6-16q-2 6 3 8q4-10 14-6q-7 5-4 14q-9 5-19 0z"
  bald         | ""                          | "M-34 0q-12-16 4-28q4 14-4 28zM34 0q12-16-4-28q-4 14 4 28z"
  cap          | ""                          | "M-35-12q0-32 35-32t35 32q18 0 20-6q-2-8-24-6q-30-6-62 0z"
}

table hairstyles(role: Role) -> List<Hair> {
  :dog or :toddler => [:tuft]
  :kid             => [:bunches, :curls, :short]
  :teen            => [:quiff, :bob, :curls]
  :mom or :aunt    => [:long, :bob, :curls]
  :dad or :uncle   => [:short, :quiff]
  :grandma         => [:bun]
  :grandpa         => [:bald]
}

// The lengths are in the figure's own units, before it's scaled.
pub data Build { scale: F64, torso: F64, legs: F64, girth: F64 }

pub table build(role: Role) -> Build {
  :dog          => Build { scale: 0.95, torso: 44.0, legs: 0.0, girth: 30.0 }
  :toddler      => Build { scale: 0.88, torso: 42.0, legs: 18.0, girth: 28.0 }
  :kid          => Build { scale: 0.92, torso: 54.0, legs: 40.0, girth: 26.0 }
  :teen         => Build { scale: 0.96, torso: 66.0, legs: 64.0, girth: 26.0 }
  :mom or :aunt => Build { scale: 0.98, torso: 88.0, legs: 48.0, girth: 38.0 }
  :dad          => Build { scale: 1.0, torso: 78.0, legs: 66.0, girth: 32.0 }
  :uncle        => Build { scale: 1.0, torso: 80.0, legs: 56.0, girth: 39.0 }
  :grandma      => Build { scale: 0.96, torso: 86.0, legs: 28.0, girth: 40.0 }
  :grandpa      => Build { scale: 1.0, torso: 76.0, legs: 52.0, girth: 35.0 }
}

// How far the middle of the head is above the ground, before scaling.
pub fn Build.head_height(self) -> F64 { 36.0 + @torso + @legs }

const skins: List<Literal> = ["#fbd9bd", "#f1c19a", "#dca578", "#bf8558", "#9c6a45"]
const coats: List<Literal> = ["#e0a45c", "#f3e3c8", "#b98357", "#b9b4ae"]
const hair_colors: List<Literal> = ["#3a2a24", "#6b4226", "#b5562c", "#d9a441", "#4a3a3a"]

const shirts: List<Literal> = [
  "#e4572e", "#2a9d8f", "#f2b134", "#7b6cc4", "#3f88c5", "#e77fa2", "#6aa84f",
]

const trousers: List<Literal> = ["#3d5a80", "#6b5846", "#4d5061"]

pub fn is_cold(occasion: Occasion) -> Bool { occasion == :winter }

// `wool` is the color of the hat and scarf, for someone who is dressed for snow.
pub data Outfit {
  role: Role,
  hair: Hair,
  skin: Literal,
  hair_color: Literal,
  shirt: Literal,
  trousers: Literal,
  wool: Literal? = none,
}

// Up to seven shirt numbers in a row all get different colors.
pub fn Outfit.new(role: Role, looks: Size, shirt_number: Size, occasion: Occasion) -> Outfit {
  styles = hairstyles(role)
  Outfit {
    role,
    hair: styles[looks % styles.size],
    skin: if role == :dog { coats[looks / 7 % coats.size] } else { skins[looks / 7 % skins.size] },
    hair_color: if role is :grandma | :grandpa {
      "#eeeae6"
    } else {
      hair_colors[looks / 49 % hair_colors.size]
    },
    shirt: shirts[shirt_number % shirts.size],
    trousers: trousers[looks / 343 % trousers.size],
    wool: if is_cold(occasion) { some(shirts[(shirt_number + 2) % shirts.size]) } else { none },
  }
}
