// Draws a person from what they've inherited. The origin is between the eyes.
import ../rules/family { Person }
import ../rules/looks { Degree, Looks, Nose }
import ./hair { hair_of }

pub type Mood = calm | talking | delighted

// Turns a degree into a measure that runs from `least` to `most`.
fn measure(degree: Degree, least: F64, most: F64) -> F64 {
  (least + (most - least) * F64(degree) / 100.0).round_to(2)
}

table nose_outline(nose: Nose) -> Str {
  :button  => "M-3.6 6.5a3.8 3.4 0 1 0 7.2 0"
  :long    => "M-1.6-4L-3.6 11Q0 16.5 3.6 11L1.6-4"
  :roman   => "M-1-5Q10-2 9 12Q4 9.5-1 12"
  :broad   => "M-3 2Q-11 7-7.5 11Q0 14.5 7.5 11Q11 7 3 2"
  :pointed => "M0-1L12 9L-1 11.5"
}

fn head_outline(looks: Looks) -> Text {
  (chin, jaw) = (measure(looks.chin, 28.0, 35.0), measure(looks.chin, 18.0, 10.0))
  "M-24-6C-24-38 24-38 24-6C25 16 {jaw} {chin} 0 {chin}C{-jaw} {chin} -25 16-24-6Z"
}

// Head and shoulders, which end 76 below the eyes. `gaze` is -1 to look left, and 1 to look right.
pub view Bust(person: Person, mood: Mood = :calm, gaze: Int = 0) {
  live looks = person.looks
  live hair = hair_of(person)
  live stretch = "scale({measure(@looks.face_width, 0.86, 1.14)} 1)"
  live ear = measure(@looks.ears, 3.5, 7.5)

  <g
    class="bust complexion hair-{person.hair_color().name} outfit-{person.style.outfit.name}"
    style.--tone="{@looks.skin}%"
  >
    <path class="hair back" d={@hair.back} transform={@stretch}/>
    <Clothes person={person}/>
    <g transform={@stretch}>
      <circle class="shaded" cx="-24" cy="3" r={@ear}/>
      <circle class="shaded" cx="24" cy="3" r={@ear}/>
      <path class="skin" d={head_outline(@looks)}/>
      if person.style.has_whiskers { <Whiskers person={person}/> }
      <path class="hair" d={@hair.front}/>
      <path class="strands" d={@hair.strands}/>
    </g>
    <Features person={person} mood={mood} gaze={gaze}/>
  </g>
}

// A face in a circle that has a radius of 50.
pub view Cameo(person: Person) {
  <circle class="cameo" r="50"/>
  <g clip-path="url(#cameo)">
    <g transform="translate(0 3) scale(1.04)"><Bust person={person}/></g>
  </g>
}

// A cameo for use outside the stage. `--avatar-size` and `--avatar-ring` style it.
pub view Avatar(person: Person) {
  <svg class="portrait" viewBox="-50 -50 100 100" aria-hidden="true"><Cameo person={person}/></svg>
}

// The page draws this once, for all its cameos.
pub view CameoOutline() {
  <clipPath id="cameo"><circle r="50"/></clipPath>
}

view Clothes(person: Person) {
  <path class="clothes" d="M-39 76C-39 50-30 41-10 37H10C30 41 39 50 39 76Z"/>
  <path class="shaded" d="M-8 22V38Q0 50 8 38V22Z"/>
  match (person.sex, person.age()) {
    (:female, :portrait | :elder | :older) => <path class="pearls" d="M-12 39Q0 60 12 39"/>
    (:female, _) => <path
      class="collar"
      d="M0 45Q-7 55-15 47Q-18 40-9 36ZM0 45Q7 55 15 47Q18 40 9 36Z"
    />
    (:male, :child) => <path class="stripes" d="M-31 53H31M-36 64H36"/>
    (:male, :portrait | :elder) => {
      <path class="collar" d="M-9 35L0 44L9 35L13 39L0 68L-13 39Z"/>
      <path class="tie" d="M0 47L-9 42V52ZM0 47L9 42V52Z"/>
    }
    (:male, _) => <path class="collar" d="M0 45L-9 52L-14 39L-8 34ZM0 45L9 52L14 39L8 34Z"/>
  }
}

view Whiskers(person: Person) {
  live chin = measure(person.looks.chin, 35.0, 41.0)

  if person.style.haircut == :middling {
    <path
      class="hair"
      d="M0 13Q-7 10-11 15Q-14 18-17 15Q-15 22 0 17Q15 22 17 15Q14 18 11 15Q7 10 0 13Z"
    />
  } else {
    <path
      class="hair"
      d="M-24 0C-27 24-14 {@chin} 0 {@chin}C14 {@chin} 27 24 24 0Q21 15 10 14Q0 11-10 14Q-21 15-24 0ZM-9 18Q0 16 9 18Q9 27 0 27Q-9 27-9 18Z"
      fill-rule="evenodd"
    />
  }
}

view Features(person: Person, mood: Mood, gaze: Int) {
  live looks = person.looks
  live gap = measure(@looks.eye_gap, 8.5, 12.0)

  <path class="cheeks" d="M-15 11h.1M15 11h.1"/>
  if @looks.has_freckles {
    <path class="freckles" d="M-17 7h.1M-13 10h.1M-11 6h.1M17 7h.1M13 10h.1M11 6h.1"/>
  }

  if person.age() is :elder | :older {
    <path
      class="wrinkles"
      d="M{-@gap - 3.0} 4q3 2 6 0M{@gap - 3.0} 4q3 2 6 0M-12 15q-2 4 0 8M12 15q2 4 0 8"
    />
  }

  <Eyes gap={@gap} is_smiling={mood == :delighted} gaze={gaze}/>
  match mood {
    :calm => <path class="smile" d="M-6 20Q0 25 6 20"/>
    :talking | :delighted => <path class="grin" d="M-7 19Q0 20.5 7 19Q6 26.5 0 26.5T-7 19Z"/>
  }

  <path
    class="nose"
    d={nose_outline(@looks.nose)}
    transform="scale({measure(@looks.nose_size, 0.88, 1.14)})"
  />
  if person.style.has_glasses {
    <g class="glasses">
      <circle cx={-@gap} cy="-2" r="7.2"/>
      <circle cx={@gap} cy="-2" r="7.2"/>
      <path d="M{7.0 - @gap} -3H{@gap - 7.0}"/>
    </g>
  }
}

view Eyes(gap: F64, is_smiling: Bool, gaze: Int) {
  live glance = F64(gaze) * 1.3

  <path class="brows" d="M{-gap - 4.0} -9q4-3 8-.5M{gap + 4.0} -9q-4-3-8-.5"/>
  if is_smiling {
    <path class="shut-eyes" d="M{-gap - 3.5} -1q3.5-5 7 0M{gap - 3.5} -1q3.5-5 7 0"/>
  } else {
    <path class="whites" d="M{-gap - 0.5} -2h1M{gap - 0.5} -2h1"/>
    <path class="pupils" d="M{@glance - gap} -1.7h.01M{@glance + gap} -1.7h.01"/>
  }
}
