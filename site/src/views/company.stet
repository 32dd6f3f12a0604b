// The six performers, each with buttons for a night off and for light duty.
import ../art/figure { Portrait }
import ../game
import ../rules/cover { acts_lost_without }
import ../rules/duty { Duty }
import ../rules/illness { risk }
import ../rules/route { nights_per_tour }
import ../rules/troupe { Performer }
import ../stage
import ../words { excuse }
import ./figures { Change }

// What a button can ask of a performer. A screen reader hears `before_name`, and then their name.
table Order  | duty: Duty | label: Str   | before_name: Str {
  night_off  | :rest      | "Night off"  | "Night off for"
  call_back  | :full      | "Call back"  | "Call back"
  light_duty | :light     | "Light duty" | "Light duty for"
  full_duty  | :full      | "Full duty"  | "Full duty for"
}

pub view Company() {
  <ul class="company" aria-label="The company">
    for who in Performer.all { <Member who={who}/> }
  </ul>
}

view Member(who: Performer) {
  live duty = stage.evening.duty_of(who)
  live is_unwell = game.circus.roster().is_unwell(who)
  live lost = acts_lost_without(who, game.circus.bill, game.circus.troupe, absent: stage.absent)

  <li class.off={@duty == :rest} class.light-duty={@duty == :light}>
    <header>
      <Portrait who={who}/>
      <div>
        <b>{who.label}</b>
        <small class="workload">
          if @is_unwell {
            "Unwell"
          } else if @duty == :rest {
            "Off"
          } else {
            {stage.show.roles_played(who).with_noun("role", "roles")}
          }
        </small>
      </div>
    </header>
    if @duty == :light { <small class="duty">"On light duty"</small> }
    <small class="cover" class.thin={@lost > 0}>
      if @lost == 0 { "Fully covered" } else { "Vital to {@lost.with_noun("act", "acts")}" }
    </small>
    if game.season is :touring(_, night) and night < nights_per_tour - 1 { <Risk who={who}/> }
    <Choice who={who} order={if @duty == :rest { :call_back } else { :night_off }}/>
    <Choice who={who} order={if @duty == :light { :full_duty } else { :light_duty }}/>
  </li>
}

view Choice(who: Performer, order: Order) {
  live id: HtmlName = "about-{who.name}-{order.duty.name}"
  live refusal = stage.why_not_set_duty(who, order.duty)
  live can_press = @refusal is none and not stage.is_performing

  <div class="choice" class.on-tour={not game.is_winter}>
    <button
      class="small"
      disabled={not @can_press}
      aria-label="{order.before_name} {who.label}"
      aria-describedby={@id}
      on.click={stage.set_duty(who, order.duty)}
    >
      {order.label}
      if @can_press and game.outlook?.change_for(who, order.duty) is some(change) {
        <Change change={change} id={@id}/>
      }
    </button>
    if @refusal is some(:light_duty_full) {
      <small id={@id} class="refusal">{excuse(:light_duty_full)}</small>
    }
  </div>
}

view Risk(who: Performer) {
  live percent = risk(who, stage.show.strains_after(stage.evening))

  <small class="risk" style.--percent="{@percent}%">"{@percent}% risk tomorrow"</small>
}
