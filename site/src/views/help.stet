// How to play.
import widgets/dialog

pub view Help(on.close) {
  <dialog.Dialog class="help" aria-label="How to play" on.close={on.close()}>
    <h2 tabindex="-1" autofocus>"Six performers, twelve acts"</h2>
    <p>
      "You have five tours of six nights in which to take as much money as you can. What you spend doesn't count against you."
    </p>
    <h3>"In winter quarters"</h3>
    <ul>
      <li>
        <b>"Buy lessons."</b>
        " Two or three stars in a role make the ticket worth more. One star is enough to understudy most roles."
      </li>
      <li><b>"Buy apparatus,"</b> " and put grander acts on the bill."</li>
      <li>
        <b>"Arrange the bill and set the price."</b>
        " Each act is advertised as a share of the ticket."
      </li>
      <li>
        <b>"Rehearse"</b> " in the big top. Give anybody the night off, and see what would happen."
      </li>
    </ul>
    <h3>"On tour"</h3>
    <ul>
      <li>
        "The stage manager recasts every night. Nobody fills two roles in an act, or goes on without the skill."
      </li>
      <li>
        "An act is canceled only if there's no way to cast it, and then everybody gets its share back."
      </li>
      <li>
        "Every role raises a performer's risk of waking up unwell, though no more than two ever do at once. A night off resets it, so rest your stars in the small towns."
      </li>
      <li>
        "Every 30 tickets earn a point of fame, and every canceled act loses one. Each point adds 1% to the turnout, up to 100."
      </li>
    </ul>
    <footer><button class="primary" on.click={on.close()}>"On with the show"</button></footer>
  </dialog.Dialog>
}
