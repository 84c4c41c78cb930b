// The table from far off. Guests are drawn a stretch at a time, with one path for each color.
import ../rules/family { Person }
import ../rules/looks { HairColor, Outfit }
import ../state/party

const stretch_size = 100
const skin_tones = 5

pub view Crowd(first: Int, end: Int) {
  live length = party.reunion.size() * 100

  for stretch in first / stretch_size..end.ceil_div(stretch_size) {
    <Stretch first={stretch * stretch_size}/>
  }

  <rect class="tabletop" width={@length} height="52"/>
  <rect class="drape" y="52" width={@length} height="46"/>
  <rect class="trim" y="80" width={@length} height="5"/>
  <path class="plates" d="M{first * 100 + 28} 22H{end * 100}"/>
}

view Stretch(first: Int) {
  <g class="stretch">
    for color in HairColor.all {
      <path
        class="hair hair-{color.name}"
        d={shapes(
          first,
          "m-33 0a33 38 0 1 0 66 0a33 38 0 1 0-66 0",
          -8,
          it => it.hair_color() == color,
        )}
      />
    }

    for outfit in Outfit.all {
      <path
        class="clothes outfit-{outfit.name}"
        d={shapes(first, "m-42 46q0-46 42-46t42 46Z", 34, it => it.style.outfit == outfit)}
      />
    }

    for tone in 0..skin_tones {
      <path
        class="skin complexion"
        style.--tone="{tone * 20 + 10}%"
        d={shapes(
          first,
          "m-23 0a23 27 0 1 0 46 0a23 27 0 1 0-46 0",
          7,
          it => min(it.looks.skin / 20, skin_tones - 1) == tone,
        )}
      />
    }
  </g>
}

// Repeats a shape for each guest of a stretch who `is_included`, `drop` units below their eyes.
fn shapes(first: Int, shape: Str, drop: Int, is_included: fn(Person) -> Bool) -> Text {
  var path = ""
  for seat in first..min(first + stretch_size, party.reunion.size()) {
    id = party.reunion.seating.guest_at[seat]
    person = party.reunion.person(id)
    if id == party.reunion.player or not is_included(person) { continue }
    eyes = if person.age() == :child { -54 } else { -78 }
    path.add("M{seat * 100 + 50} {eyes + drop}{shape}")
  }

  path
}
