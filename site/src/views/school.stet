// The lessons on offer, each with what it would do for the show.
import ../art/figure { Portrait, costume }
import ../game
import ../rules/lessons { fee, lessons_per_winter }
import ../rules/prospects { Prospect, prospect }
import ../rules/troupe { Level, Performer, Skill, top_level }
import ../words { listed, money, price_tag, stars }
import ./refusable_button { RefusableButton }

pub view School() {
  <p class="lead">
    if game.is_winter {
      "A first star makes an understudy, and a third draws a crowd. Each performer has time for {lessons_per_winter} lessons a winter."
    } else {
      "Lessons are only given in winter quarters."
    }
  </p>
  <div class="school">
    for who in Performer.all { <Pupil who={who}/> }
  </div>
}

view Pupil(who: Performer) {
  <section class="pupil sheet {costume(who)}" aria-label={who.label}>
    <header>
      <Portrait who={who}/>
      <hgroup>
        <h2>{who.label}</h2>
        <p>"Gifted in {who.gift.name}: a third off"</p>
      </hgroup>
      if game.is_winter {
        <span class="time">
          "{game.circus.lessons_left(who).with_noun("lesson", "lessons")} left"
        </span>
      }
    </header>
    <ul>
      for skill in Skill.all { <Lesson who={who} skill={skill}/> }
    </ul>
  </section>
}

view Lesson(who: Performer, skill: Skill) {
  live level = game.circus.troupe.level(who, skill)

  <li class={skill.name} class.known={@level > 0}>
    <span class="skill">{skill.label}</span>
    <span class="level" role="img" aria-label={@level.with_noun("star", "stars")}>
      <span class="earned">{stars(@level)}</span> {"☆".repeat(top_level - @level)}
    </span>
    if Level.of(@level + 1) is some(next) {
      <Hint prospect={prospect(game.circus.troupe, game.circus.bill, who, skill, next)}/>
      <RefusableButton
        class="small"
        aria-label="Teach {who.label} {skill.name} for {price_tag(fee(who, skill, next))}"
        refusal={game.circus.why_not_teach(who, skill)}
        on.click={game.teach(who, skill)}
      >
        {price_tag(fee(who, skill, next))}
      </RefusableButton>
    } else {
      <small class="hint">"Mastered"</small>
    }
  </li>
}

view Hint(prospect: Prospect) {
  <small class="hint">
    if prospect.covered > 0 {
      <span class="covers">"Covers {prospect.covered.with_noun("act", "acts")}"</span>
    }
    if prospect.worth > 0 {
      <span class="draws">"+{money(prospect.worth)} a ticket"</span>
    }
    if not prospect.opened.is_empty() {
      <span>"Can cast {listed(prospect.opened.map(act => Text(act.title)))}"</span>
    }
  </small>
}
