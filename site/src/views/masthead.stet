// The name of the circus, and how it's doing.
import icons { Icon }
import ../game
import ../rules/rank { next_rank }
import ../starting_over
import ../words { money, price_tag }
import ./help { Help }

pub view Masthead() {
  var is_helping = false

  <header class="masthead">
    <div>
      <h1><small>"The"</small> " Understudy Circus"</h1>
      <dl>
        <div><dt>"Cash"</dt><dd class="cash">{money(game.circus.cash)}</dd></div>
        <div><dt>"Fame"</dt><dd class="fame">{game.circus.fame}</dd></div>
        <div><dt>"Takings"</dt><dd class="takings">{money(game.takings)}</dd></div>
        if next_rank(game.takings) is some(rank) and game.season is not :retired {
          <div class="goal"><dt>"Next goal"</dt><dd>{price_tag(rank.takings)}</dd></div>
        }
      </dl>
      <div class="tools">
        <button class="ghost" aria-label="How to play" on.click={@is_helping = true}>
          <Icon name={icons.circle_help}/> <span>"How to play"</span>
        </button>
        <button
          class="ghost icon"
          aria-label="Start over"
          data-tip="Start over"
          on.click={starting_over.ask()}
        >
          <Icon name={icons.rotate_ccw}/>
        </button>
      </div>
    </div>
  </header>
  if @is_helping { <Help on.close={@is_helping = false}/> }
}
