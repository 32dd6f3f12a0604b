// The name of the circus, and how it's doing.
import ../game
import ../words { money }

pub view Masthead() {
  <header class="masthead">
    <div>
      <h1><small>"The"</small> " Understudy Circus"</h1>
      <dl>
        <div><dt>"Cash"</dt><dd class="cash">{money(game.circus.cash)}</dd></div>
        <div><dt>"Fame"</dt><dd class="fame">{game.circus.fame}</dd></div>
        <div><dt>"Takings"</dt><dd class="takings">{money(game.takings)}</dd></div>
      </dl>
    </div>
  </header>
}
