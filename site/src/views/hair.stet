// The outlines of every haircut, for a head that's 48 wide and has its crown at -30.
import ../rules/family { Person }
import ../rules/looks { Haircut }

// `back` goes behind the head, `front` over it, and `strands` are lines that show the texture.
pub data Hair { back: Text = "", front: Text, strands: Text = "" }

pub fn hair_of(person: Person) -> Hair {
  haircut = person.style.haircut
  match (person.sex, person.looks.hair_texture) {
    (:female, :straight) => straight_long(haircut)
    (:female, :wavy) => wavy_long(haircut)
    (:female, :curly) => curly_long(haircut)
    (:male, :straight) => straight_short(haircut)
    (:male, :wavy) => wavy_short(haircut)
    (:male, :curly) => curly_short(haircut)
  }
}

const center_parting = "M-25 3C-32-45 32-45 25 3C23-9 9-14 0-25C-9-14-23-9-25 3Z"

fn straight_long(haircut: Haircut) -> Hair {
  match haircut {
    :short => Hair {
      back: "M-29-6C-31-47 31-47 29-6L30 22Q30 26 24 26H-24Q-30 26-30 22Z",
      front: "M-27 18V-6C-29-44 29-44 27-6V18L22 8V-14H-22V8Z",
      strands: "M-14-15V-26M-5-15V-29M5-15V-29M14-15V-26",
    }
    :middling => Hair {
      back: "M-28-6C-31-47 31-47 28-6L32 46H-32Z",
      front: center_parting,
      strands: "M-27 14L-28 40M27 14L28 40M-6-27L-20-13M6-27L20-13",
    }
    :fancy => Hair {
      back: disc(0.0, -39.0, 12.0),
      front: center_parting,
      strands: "M-6-27L-20-13M6-27L20-13M-4-37V-46M4-37V-46",
    }
  }
}

const wavy_fringe =
  "M-26 4C-34-46 32-46 26 4Q20-2 20-10Q11-9 8-17Q1-17-3-24Q-9-14-16-15Q-17-3-26 4Z"

const fringe_waves = "M3-28q6 0 8 5t9 6M-9-27q-2 5-7 6t-6 7"

fn wavy_long(haircut: Haircut) -> Hair {
  back = match haircut {
    :short => "M-27-14C-27-45 27-45 27-14q9 6 5 14t3 14q0 11-13 10H-22q-13 1-13-10q7-6 3-14t5-14Z"
    :middling =>
      "M-27-14C-27-45 27-45 27-14q9 7 5 15t2 15t1 15q5 13-9 16H-26q-14-3-9-16q5-8 1-15t2-15t5-15Z"
    :fancy => "M-22-26q-17-4-17 12q0 7-3 12t1 13t-3 15q16 0 15-15t6-20ZM22-26q17-4 17 12q0 7 3 12t-1 13t3 15q-16 0-15-15t-6-20Z"
  }

  Hair { back, front: wavy_fringe, strands: "{fringe_waves}M-31 4q3 5 0 9t1 7M31 4q-3 5 0 9t-1 7" }
}

fn curly_long(haircut: Haircut) -> Hair {
  back = match haircut {
    :short => curls(27.0, 27.0, 115.0, 11, 10.0)
    :middling => curls(27.0, 27.0, 110.0, 11, 9.0) + ringlet(-27.0) + ringlet(27.0)
    :fancy => puff(-24.0) + puff(24.0)
  }

  Hair { back, front: curls(21.0, 20.0, 84.0, 8, 7.5), strands: coils(22.0, 21.0, 72.0, 6) }
}

fn straight_short(haircut: Haircut) -> Hair {
  match haircut {
    :short => Hair {
      front: "M-24-2C-31-44 31-44 24-2L20-18H-20Z",
      strands: "M-12-20V-27M-4-20V-30M4-20V-30M12-20V-27",
    }
    :middling => Hair {
      front: "M-24-1C-33-46 33-46 24-1L21-14L-11-22L-20-15Z",
      strands: "M-7-26L18-19M-4-31L17-25",
    }
    :fancy => Hair {
      front: "M-24-2L-27-24L-21-25L-20-36L-12-33L-7-42L0-35L8-42L12-33L21-36L21-25L27-24L24-2L19-18H-19Z",
      strands: "M-13-21L-15-29M-4-21L-6-33M5-21L7-33M13-21L16-29",
    }
  }
}

fn wavy_short(haircut: Haircut) -> Hair {
  front = match haircut {
    :short => "M-24-2Q-31-18-23-26Q-21-37-9-35Q0-42 9-35Q22-37 23-26Q31-18 24-2L20-15Q14-22 7-18T-7-18T-20-15Z"
    :middling => "M-25 6Q-34 2-29-7Q-34-18-25-24Q-22-39-7-36Q4-42 12-35Q26-35 26-23Q34-17 29-7Q34 2 25 6L20-13Q11-12 7-18T-7-20Q-12-13-20-13Z"
    :fancy =>
      "M-24-2Q-31-20-22-28Q-18-42-3-39Q10-38 22-45Q26-36 21-30Q31-22 24-2L20-17Q11-24 2-19T-20-16Z"
  }

  Hair { front, strands: "M-17-25q5-6 11-2t11-1t11 1M-10-32q5-3 9 0t10-1" }
}

fn curly_short(haircut: Haircut) -> Hair {
  back = match haircut {
    :short => ""
    :middling => curls(24.0, 27.0, 88.0, 9, 8.5)
    :fancy => curls(15.0, 31.0, 62.0, 6, 9.0)
  }

  Hair { back, front: curls(21.0, 21.0, 82.0, 9, 6.5), strands: coils(21.0, 22.0, 70.0, 6) }
}

// Points that are spread evenly over the crown, out to `spread` degrees on each side.
fn over_crown(width: F64, height: F64, spread: F64, count: Int) -> List<(F64, F64)> {
  List.filled_by(count, i => {
    angle = (spread * (2.0 * F64(i) / F64(count - 1) - 1.0)).to_radians()
    (width * angle.sin(), -6.0 - height * angle.cos())
  })
}

fn curls(width: F64, height: F64, spread: F64, count: Int, radius: F64) -> Text {
  over_crown(width, height, spread, count).map(((x, y)) => disc(x, y, radius)).join("")
}

fn coils(width: F64, height: F64, spread: F64, count: Int) -> Text {
  over_crown(width, height, spread, count)
    .map(((x, y)) => "M{(x - 2.5).to_fixed(1)} {y.to_fixed(1)}a2.6 2.6 0 1 1 3 2.5")
    .join("")
}

fn ringlet(x: F64) -> Text {
  disc(x, 15.0, 9.0) + disc(x * 1.08, 27.0, 8.5) + disc(x, 38.0, 7.5)
}

fn puff(x: F64) -> Text {
  [(-6.0, -4.0), (5.0, -6.0), (7.0, 4.0), (-5.0, 6.0)]
    .map(((dx, dy)) => disc(x + dx, dy - 29.0, 8.0))
    .join("")
}

fn disc(x: F64, y: F64, radius: F64) -> Text {
  "M{(x - radius).to_fixed(1)} {y.to_fixed(1)}a{radius} {radius} 0 1 0 {2.0 * radius} 0a{radius} {radius} 0 1 0 {-2.0 * radius} 0"
}
