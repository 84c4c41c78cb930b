// A score out of three. Its tip says how stars are lost.
pub view DishStars(count: Int) {
  <Stars count={count} tip="Each wrong guest costs a star, and so does every second question."/>
}

pub view NoteStars(count: Int) {
  <Stars count={count} tip="Each wrong guest costs a star, and so does each hint."/>
}

view Stars(count: Int, tip: Str) {
  <span class="stars" role="img" aria-label="{count} of 3 stars" data-tip={tip}>
    // They differ in shape, since a theme may make them all one color.
    for star in 1..=3 {
      if star <= count { <span>"★"</span> } else { <span class="lost">"☆"</span> }
    }
  </span>
}
