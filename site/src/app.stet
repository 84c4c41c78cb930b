// The page. rules/ has what can be proved, state/ has the vars, and views/ draws them.
import icons { Icon }
import widgets/tooltips
import ./rules/progress { Progress }
import ./rules/satchel { Satchel }
import ./state/commands
import ./state/dialogs
import ./state/hand
import ./state/meal
import ./state/party
import ./state/post
import ./views/errand_card { ErrandCard }
import ./views/family_list { FamilyList }
import ./views/finale { FinalToast }
import ./views/guest_card { GuestCard }
import ./views/guest_search { GuestSearch }
import ./views/help { Help }
import ./views/note_card { NoteCard }
import ./views/notes_list { NotesList }
import ./views/overview { Overview }
import ./views/stage { Stage }

// Nothing but the guest's card and the keys can complete an errand or deliver a note.
claim never uses Progress.offer except [meal.hand_over]
claim never uses Satchel.offer except [post.hand_over]
claim never uses meal.hand_over except [hand.hand_over]
claim never uses post.hand_over except [hand.hand_over]
claim never uses hand.hand_over except [GuestCard, commands.hear]

// Every question goes through the one place that refuses it while a note is in hand.
claim never uses meal.ask_the_way except [hand.ask_the_way]

view Page() {
  <main class="reunion light" key={party.seed} on.keydown={commands.hear(event)}>
    <Header/>
    <Stage/>
    <Overview/>
    <div class="cards">
      match hand.job {
        :errand => <ErrandCard/>
        :note(note) => <NoteCard note={note} key={note.number}/>
      }
      <GuestCard/>
    </div>

    // The meal may have gone on in another tab since she stood for the toast.
    if dialogs.is_open(:toast) and meal.is_meal_over { <FinalToast/> }
    if dialogs.is_open(:family) { <FamilyList/> }
    if dialogs.is_open(:notes) { <NotesList/> }
    if dialogs.is_open(:help) { <Help/> }
    <tooltips.Tooltips/>
  </main>
}

view Header() {
  <header>
    <hgroup>
      <h1>"The Endless Family Table"</h1>
      <p>"{party.reunion.size().with_commas()} guests, eight generations"</p>
    </hgroup>
    <div class="search"><GuestSearch/></div>
    <button class="ghost" aria-label="Notes" on.click={dialogs.open(:notes)}>
      <Icon name={icons.mail}/><span class="label">"Notes"</span>
    </button>
    <button class="ghost" aria-label="Another family" on.click={party.meet_another_family()}>
      <Icon name={icons.dices}/><span class="label">"Another family"</span>
    </button>
    <button class="ghost" aria-label="How to play" on.click={dialogs.open(:help)}>
      <Icon name={icons.circle_question_mark}/><span class="label">"How to play"</span>
    </button>
  </header>
}
