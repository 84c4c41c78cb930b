import widgets/tooltips
import ./state/meal
import ./state/party
import ./views/errand_card { ErrandCard }
import ./views/finale { FinalToast }
import ./views/guest_card { GuestCard }
import ./views/guest_search { GuestSearch }
import ./views/overview { Overview }
import ./views/stage { Stage }

view Page() {
  <main class="reunion light" key={party.seed}>
    <header>
      <hgroup>
        <h1>"The Endless Family Table"</h1>
        <p>"{party.reunion.size().with_commas()} guests, eight generations"</p>
      </hgroup>
      <div class="search"><GuestSearch/></div>
    </header>
    <Stage/>
    <Overview/>
    <div class="cards"><ErrandCard/><GuestCard/></div>
    if meal.is_toasting { <FinalToast/> }
    <tooltips.Tooltips/>
  </main>
}
