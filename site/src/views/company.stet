// The six performers, each with a button that gives them the night off.
import ../art/figure { Portrait }
import ../game
import ../rules/absences { risk, strains_after }
import ../rules/cover { acts_lost_without }
import ../rules/route { nights_per_tour }
import ../rules/troupe { Performer }
import ../stage

pub view Company() {
  <ul class="company" aria-label="The company">
    for who in Performer.all { <Member who={who}/> }
  </ul>
}

view Member(who: Performer) {
  live is_off = stage.absent.has(who)
  live is_unwell = game.circus.is_unwell(who)
  live lost = acts_lost_without(who, game.circus.bill, game.circus.troupe, absent: stage.absent)

  <li class.off={@is_off}>
    <header>
      <Portrait who={who}/>
      <div>
        <b>{who.label}</b>
        <small class="workload">
          if @is_unwell {
            "Unwell"
          } else if @is_off {
            "Off"
          } else {
            {stage.show.roles_played(who).with_noun("role", "roles")}
          }
        </small>
      </div>
    </header>
    <small class="cover" class.thin={@lost > 0}>
      if @lost == 0 { "Fully covered" } else { "Vital to {@lost.with_noun("act", "acts")}" }
    </small>
    if game.season is :touring(_, night) and night < nights_per_tour - 1 { <Risk who={who}/> }
    <button
      class="small"
      disabled={@is_unwell or stage.is_performing}
      aria-label={if @is_off { "Call back {who.label}" } else { "Night off for {who.label}" }}
      on.click={stage.set_off(who, not @is_off)}
    >
      if @is_off { "Call back" } else { "Night off" }
    </button>
  </li>
}

view Risk(who: Performer) {
  live percent = risk(who, strains_after(stage.evening, stage.show))

  <small class="risk" style.--percent="{@percent}%">"{@percent}% risk tomorrow"</small>
}
