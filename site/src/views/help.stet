// How to play.
import widgets/dialog

pub view Help(on.close) {
  <dialog.Dialog class="help" aria-label="How to play" on.close={on.close()}>
    <h2 tabindex="-1" autofocus>"Six performers, twelve acts"</h2>
    <p>
      "You have five tours of six nights in which to take as much money as you can. What you spend doesn't count against you."
    </p>
    <h3>"In winter quarters"</h3>
    <ul>
      <li>
        <b>"Buy lessons."</b>
        " Two or three stars in a role make the ticket worth more. One star is enough to understudy most roles."
      </li>
      <li><b>"Buy apparatus,"</b> " and put grander acts on the bill."</li>
      <li>
        <b>"Arrange the bill and set the price."</b>
        " Each act is advertised as a share of the ticket."
      </li>
      <li>
        <b>"Rehearse"</b>
        " in the big top. Give anybody the night off or light duty, and see what would happen."
      </li>
    </ul>
    <h3>"On tour"</h3>
    <ul>
      <li>
        "The stage manager recasts every night. Nobody fills two roles in an act, or goes on without the skill. People keep their usual parts and the stand-ins take the rest, unless a change is needed to fill the act or gives it more star power."
      </li>
      <li>
        "An act is canceled only if there's no way to cast it, and then everybody gets its share back."
      </li>
      <li>
        "Every role raises a performer's risk of waking up unwell, though no more than two ever do at once. A night off resets it."
      </li>
      <li>
        <b>"Light duty"</b>
        " is gentler, and cancels nothing. Two at most can be on it, for one night, and each act uses as few of them as it can. Their strain, which is behind that risk, is halved before tonight's roles add to it."
      </li>
      <li>
        <b>"Weigh the figures."</b>
        " The big top shows tonight's takings, and tomorrow's as an average over who might wake up unwell. Each button says how it would change them. Look for one that adds more tomorrow than it costs tonight, and remember that a rest helps on later nights too."
      </li>
      <li>
        "Every 30 tickets earn a point of fame, and every canceled act loses one. Each point adds 1% to the turnout, up to 100."
      </li>
    </ul>
    <h3>"In the box office"</h3>
    <ul>
      <li>
        "Each star that you buy is a lesson. The lessons share whatever each night took beyond what the first day's troupe would have taken, and one has paid off when it has earned its own fee."
      </li>
      <li>
        <b>"Refunds saved"</b>
        " are for the acts that the first day's troupe couldn't have cast. The bought stars that the cast needed split them by their fees, so an understudy who didn't go on gets nothing. That troupe has to do without anybody on light duty who sat the act out, so letting a colleague sit out counts too."
      </li>
      <li>
        <b>"Bigger crowds"</b>
        " are the rest. That goes to the acts that gained star power, and then to all the stars that their casts have bought in their roles' skills."
      </li>
    </ul>
    <footer><button class="primary" on.click={on.close()}>"On with the show"</button></footer>
  </dialog.Dialog>
}
