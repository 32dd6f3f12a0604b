// The six performers, each with buttons for a night off and for light duty.
import ../art/figure { Portrait }
import ../game
import ../rules/cover { acts_lost_without }
import ../rules/duty { Duty }
import ../rules/illness { risk }
import ../rules/route { nights_per_tour }
import ../rules/troupe { Performer }
import ../stage
import ../words { excuse }
import ./figures { Change }

pub view Company() {
  <ul class="company" aria-label="The company">
    for who in Performer.all { <Member who={who}/> }
  </ul>
}

view Member(who: Performer) {
  live is_off = stage.absent.has(who)
  live is_light = stage.light_duty.has(who)
  live is_unwell = game.circus.roster().is_unwell(who)
  live lost = acts_lost_without(who, game.circus.bill, game.circus.troupe, absent: stage.absent)

  <li class.off={@is_off} class.eased={@is_light}>
    <header>
      <Portrait who={who}/>
      <div>
        <b>{who.label}</b>
        <small class="workload">
          if @is_unwell {
            "Unwell"
          } else if @is_off {
            "Off"
          } else {
            {stage.show.roles_played(who).with_noun("role", "roles")}
          }
        </small>
      </div>
    </header>
    if @is_light { <small class="duty">"On light duty"</small> }
    <small class="cover" class.thin={@lost > 0}>
      if @lost == 0 { "Fully covered" } else { "Vital to {@lost.with_noun("act", "acts")}" }
    </small>
    if game.season is :touring(_, night) and night < nights_per_tour - 1 { <Risk who={who}/> }
    <Choice
      who={who}
      duty={if @is_off { :full } else { :rest }}
      label={if @is_off { "Call back" } else { "Night off" }}
      aria-label={if @is_off { "Call back {who.label}" } else { "Night off for {who.label}" }}
    />
    <Choice
      who={who}
      duty={if @is_light { :full } else { :light }}
      label={if @is_light { "Full duty" } else { "Light duty" }}
      aria-label="{if @is_light { "Full" } else { "Light" }} duty for {who.label}"
    />
  </li>
}

view Choice(who: Performer, duty: Duty, label: Str, ...button) {
  live id: HtmlName = "about-{who.name}-{duty.name}"
  live refusal = stage.why_not_set_duty(who, duty)
  live can_press = @refusal is none and not stage.is_performing

  <div class="choice" class.on-tour={not game.is_winter}>
    <button
      class="small"
      disabled={not @can_press}
      aria-describedby={@id}
      on.click={stage.set_duty(who, duty)}
      ...
    >
      {label}
      if @can_press and game.outlook?.change_for(who, duty) is some(change) {
        <Change change={change} id={@id}/>
      }
    </button>
    if @refusal is some(:light_duty_full) {
      <small id={@id} class="refusal">{excuse(:light_duty_full)}</small>
    }
  </div>
}

view Risk(who: Performer) {
  live percent = risk(who, stage.show.strains_after(stage.evening))

  <small class="risk" style.--percent="{@percent}%">"{@percent}% risk tomorrow"</small>
}
