// The dishes, and a note. Each stands on the origin, and is about 50 wide and 45 high.
import ../rules/errands { Dish }

pub view DishIcon(dish: Dish) {
  <svg class="dish-icon" viewBox="-30 -52 60 56" aria-hidden="true"><Drawing dish={dish}/></svg>
}

pub view NoteIcon() {
  <svg class="dish-icon" viewBox="-30 -44 60 56" aria-hidden="true"><Envelope/></svg>
}

pub view Envelope() {
  <g class="envelope">
    <rect fill="#fff8e6" x="-24" y="-32" width="48" height="32" rx="2"/>
    <path class="line" d="M-23-31L0-13L23-31M-23-1L-7-18M23-1L7-18"/>
    <circle fill="#c4343c" cy="-14" r="5"/>
  </g>
}

pub view Drawing(dish: Dish) {
  <g class="dish">
    match dish {
      :bread => {
        <path fill="#e3a857" d="M-21-15C-25-42 25-42 21-15Z"/>
        <path class="light" d="M-11-23l4-7M-2-23l4-8M8-22l3-7"/>
        <path fill="#a8703c" d="M-26-17H26L20 0H-20Z"/>
        <path class="line" d="M-23-9H23M-11-17l1 17M0-17V0M11-17l-1 17"/>
      }
      :gravy => {
        <path class="steam" d="M-6-32q-4-5 0-9t0-8M5-31q-4-4 0-8"/>
        <path class="line" d="M16-22q13-5 11 5q-2 7-13 8"/>
        <path fill="#fff" d="M-28-28Q-6-18 19-25Q19-7 5-5L10 0H-12L-7-5Q-18-8-28-28Z"/>
        <path fill="#8a4b23" d="M-24-27Q-2-30 17-25Q-4-16-24-27Z"/>
        <path class="glaze" d="M-14-13Q0-8 12-14"/>
      }
      :tea => {
        <path class="steam" d="M-25-33q-3-5 0-8t0-7"/>
        <path class="line" d="M15-26q14-2 12 8t-12 10"/>
        <path fill="#7fb0d6" d="M-14-8Q-23-12-27-29H-22Q-19-21-14-21Z"/>
        <path fill="#7fb0d6" d="M-11 0C-30-18-11-33 0-33S30-18 11 0Z"/>
        <circle fill="#fff" cy="-36" r="3"/>
        <path class="light" d="M-9-15h.1M0-11h.1M9-15h.1M0-20h.1"/>
      }
      :flowers => {
        <path class="stems" d="M0-18V-40M0-18L-13-33M0-18L13-32"/>
        <path fill="#7fb0d6" d="M-7 0Q-14-11-5-18L-7-23H7L5-18Q14-11 7 0Z"/>
        <circle fill="#e5675f" cx="-14" cy="-35" r="7"/>
        <circle fill="#f3a9c0" cx="14" cy="-34" r="7"/>
        <circle fill="#f4d04a" cy="-43" r="7"/>
        <path class="light" d="M-14-35h.1M14-34h.1M0-43h.1"/>
      }
      :peas => {
        for (x, y) in [
          (0, -34), (-8, -30), (8, -30), (0, -27), (-16, -23), (-6, -22), (5, -22), (16, -23),
        ]
            key (x, y) {
          <circle fill="#86c055" cx={x} cy={y} r="5"/>
        }
        <path fill="#fff" d="M-25-21H25Q23-6 10-3V0H-10V-3Q-23-6-25-21Z"/>
        <path class="glaze" d="M-19-14H19"/>
      }
      :lemonade => {
        <path class="line" d="M13-35q13 0 12 10t-11 12"/>
        <path fill="#eaf6f8" d="M-19-44H12L15 0H-15L-13-35Z"/>
        <path fill="#f8e063" d="M-13-31H13L15 0H-15Z"/>
        <circle fill="#fdf3b4" cy="-16" r="7"/>
        <path class="line" d="M0-21V-11M-5-16H5"/>
      }
      :pie => {
        <path class="steam" d="M-6-33q-4-5 0-9t0-7M6-33q-4-4 0-8"/>
        <path fill="#e3a857" d="M-25-13C-18-33 18-33 25-13Z"/>
        <path class="jam" d="M-10-19l2-4M0-19v-5M10-19l-2-4"/>
        <path fill="#c4cbd1" d="M-24-12H24L19 0H-19Z"/>
        <rect fill="#efc27c" x="-27" y="-15" width="54" height="5" rx="2.5"/>
      }
      :cake => {
        <rect fill="#f3a9c0" x="-22" y="-18" width="44" height="18" rx="2"/>
        <rect fill="#f3a9c0" x="-14" y="-34" width="28" height="16" rx="2"/>
        <path class="light" d="M-18-13q4 5 9 0q4 5 9 0q4 5 9 0q4 5 9 0M-10-29q5 5 10 0q5 5 10 0"/>
        <circle fill="#c4343c" cy="-38" r="4"/>
        <path class="line" d="M0-42q1-5 5-6M-26 0H26"/>
      }
    }
  </g>
}
