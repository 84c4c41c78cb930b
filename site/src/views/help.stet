import widgets/shortcuts
import ../state/commands
import ../state/wording
import ./dialog_frame { TitledFrame }

pub view Help() {
  <TitledFrame dialog={:help} title="How to play" way_out="Back to the table" class="help">
    <ColorsBox/>
    <div class="sections">
      <section>
        <h3>"Errands"</h3>
        <p>
          "Each errand describes just one guest. Greeting guests, searching and looking at the tree "
          "are free. Each wrong guest costs a star, and so does every second time you ask the way."
        </p>
        <h3>"Carrying notes"</h3>
        <p>
          "Whoever takes a dish writes a note to a relative. Carry it at once, or pick it up from "
          <b>"Notes"</b> " whenever you like. Your errand waits until you put it down."
        </p>
        <p>
          "A note's relation counts from its writer. It's private, so you can't ask the way. Work it "
          "out with each guest's " <b>"Family"</b> " button, which is free. A note is worth three "
          "stars. Each wrong guest costs one, and so does each of the two hints, down to one star."
        </p>
        <h3>"Getting about"</h3>
        <p>"Drag, scroll or pinch the picture. From far off, tap it to go closer."</p>
        <h3>"What's a second cousin once removed?"</h3>
        <p>
          <b>"First"</b> " cousins share grandparents, " <b>"second"</b> " cousins share "
          "great-grandparents, and so on up. "
          <b>"Once removed"</b>
          " means a generation apart, so "
          "that's either your second cousin's child or your parent's second cousin. "
          <b>"Half"</b> " relatives share one ancestor, and not a couple."
        </p>
        <h3>"Related twice over"</h3>
        <p>
          "A tie goes up to a shared ancestor and down again. Some distant cousins have married, so "
          "a guest may have several ties to you. They give the closest, which is the one with the "
          "fewest steps to a parent, a child or a spouse."
        </p>
        <p>
          "A marriage counts only at either end of a tie, and never in its middle. So your brother's "
          "wife is your sister-in-law, but the chain to your brother's wife's mother doesn't count. "
          "She gives another tie instead, even if it's as distant as a fourth cousin."
        </p>
        <h3>"The portraits"</h3>
        <p>"The first four generations wouldn't have missed this for anything."</p>
      </section>
      <section><h3>"Keys"</h3><shortcuts.Sheet commands={commands.all}/></section>
    </div>
  </TitledFrame>
}

view ColorsBox() {
  <label class="colors">
    <input
      type="checkbox"
      aria-labelledby="colors-name"
      aria-describedby="colors-effect"
      checked={wording.colors == :left_out}
      on.change={wording.leave_out_colors(checked)}
    />
    <span id="colors-name">"Leave out colors"</span>
    <small id="colors-effect">
      "Errands, notes and wrong guests won't mention the color of anyone's clothes or hair."
    </small>
  </label>
}
