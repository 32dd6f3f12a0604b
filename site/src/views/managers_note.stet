// What the stage manager has to say about the cast.
import ../game
import ../rules/cover { acts_lost_without }
import ../rules/troupe { Performer }
import ../stage
import ../words { listed, names }

live note = if not @news.is_empty() {
  "{@news.join(" ")} {outcome(stage.recast, stage.canceled)}"
} else if game.is_winter {
  @worry
} else {
  "Everybody is fit, and all twelve acts go on."
}

live news = {
  var sentences = List<Text>()
  if not stage.absent.is_empty() { sentences.push(@who_is_off) }
  if not stage.light_duty.is_empty() { sentences.push(@who_is_on_light_duty) }
  sentences
}

live who_is_off = if game.is_winter {
  "Suppose we had to do without {names(stage.absent)}."
} else {
  "{listed(game.circus.absences.map(it => "{it.who.label} {it.reason.words}"))}."
}

live who_is_on_light_duty = if game.is_winter {
  "Suppose {names(stage.light_duty)} were on light duty."
} else {
  "{names(stage.light_duty)} {if stage.light_duty.size == 1 { "is" } else { "are" }} on light duty."
}

live worry = {
  losses =
    Performer.all.map(who => (who, acts_lost_without(who, game.circus.bill, game.circus.troupe)))
  if losses.max_by(it => it.1) is some((who, lost)) and lost > 0 {
    "If {who.label} needs a night off, we lose {lost.with_noun("act", "acts")}. Rehearse it below, then buy lessons for an understudy."
  } else {
    "Any one of them can take a night off, and all twelve acts go on. Splendid."
  }
}

fn outcome(recast: Int, canceled: Int) -> Text {
  changes = if recast == 0 { "" } else { "I've recast {recast.with_noun("act", "acts")}" }
  match (recast, canceled) {
    (0, 0) => "The casts stay as they are."
    (_, 0) => "{changes}, and the whole show goes on."
    (0, _) => "I have to cancel {canceled.with_noun("act", "acts")}."
    else => "{changes}, but have to cancel {canceled}."
  }
}

pub view ManagersNote() {
  <p role="status"><b>"Stage manager"</b> <span class="note">{@note}</span></p>
}
