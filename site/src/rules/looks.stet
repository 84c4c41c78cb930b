// What a face is made of, and how it's passed down.
import random { Rng }
import ./chance { happens, pick }

pub table Nose | words: Str {
  button       | "button"
  long         | "long"
  roman        | "Roman"
  broad        | "broad"
  pointed      | "pointed"
}

// Nobody is born with white hair. The oldest guests have grown into it.
pub type HairColor = black | brown | red | blond | white
pub type HairTexture = straight | wavy | curly

// How much someone has of a feature that comes by degrees.
pub type Degree = Int where 0 <= it <= 100

// A child takes each of the first four whole from one parent, and the rest lie between the two.
pub data Looks {
  nose: Nose = :button,
  hair_color: HairColor = :brown,
  hair_texture: HairTexture = :straight,
  has_freckles: Bool = false,
  skin: Degree = 50,
  face_width: Degree = 50,
  chin: Degree = 50,
  eye_gap: Degree = 50,
  ears: Degree = 50,
  nose_size: Degree = 50,
}

// How far a child's features may stray from the middle of the parents'.
const drift = 8

// The family's own features are stubborn, so `kin`, who was born into it, passes on more of them.
const stubbornness = 0.72

pub fn inherit(kin: Looks, spouse: Looks, edit rng: Rng) -> Looks {
  claim result.nose == kin.nose or result.nose == spouse.nose
  claim result.hair_color == kin.hair_color or result.hair_color == spouse.hair_color
  claim result.hair_texture == kin.hair_texture or result.hair_texture == spouse.hair_texture

  Looks {
    nose: either(kin.nose, spouse.nose, edit rng),
    hair_color: either(kin.hair_color, spouse.hair_color, edit rng),
    hair_texture: either(kin.hair_texture, spouse.hair_texture, edit rng),
    has_freckles: either(kin.has_freckles, spouse.has_freckles, edit rng),
    skin: blend(kin.skin, spouse.skin, edit rng),
    face_width: blend(kin.face_width, spouse.face_width, edit rng),
    chin: blend(kin.chin, spouse.chin, edit rng),
    eye_gap: blend(kin.eye_gap, spouse.eye_gap, edit rng),
    ears: blend(kin.ears, spouse.ears, edit rng),
    nose_size: blend(kin.nose_size, spouse.nose_size, edit rng),
  }
}

fn either<T: Copy>(kin: T, spouse: T, edit rng: Rng) -> T {
  if happens(stubbornness, edit rng) { kin } else { spouse }
}

fn blend(one: Degree, other: Degree, edit rng: Rng) -> Degree {
  ((one + other) / 2 + rng.below(2 * drift + 1) - drift).clamp(0, 100)
}

// The looks of someone who has no recorded parents.
pub fn newcomer(edit rng: Rng) -> Looks {
  skin = any_degree(edit rng)
  hair_colors: List<HairColor> = if skin > 60 {
    [:black, :black, :brown]
  } else {
    [:black, :brown, :red, :red, :blond, :blond]
  }

  Looks {
    nose: pick(Nose.all, edit rng),
    hair_color: pick(hair_colors, edit rng),
    hair_texture: pick(HairTexture.all, edit rng),
    has_freckles: happens(0.25, edit rng),
    skin,
    face_width: any_degree(edit rng),
    chin: any_degree(edit rng),
    eye_gap: any_degree(edit rng),
    ears: any_degree(edit rng),
    nose_size: any_degree(edit rng),
  }
}

fn any_degree(edit rng: Rng) -> Degree { rng.below(101) }

pub type Outfit = red | orange | yellow | green | blue | purple
pub type Haircut = short | middling | fancy

// What someone chose for the day. None of it is inherited.
pub data Style {
  outfit: Outfit = :blue,
  haircut: Haircut = :short,
  has_glasses: Bool = false,
  has_whiskers: Bool = false,
}

pub fn any_style(can_grow_whiskers: Bool, edit rng: Rng) -> Style {
  Style {
    outfit: pick(Outfit.all, edit rng),
    haircut: pick(Haircut.all, edit rng),
    has_glasses: happens(0.25, edit rng),
    has_whiskers: can_grow_whiskers and happens(0.45, edit rng),
  }
}
