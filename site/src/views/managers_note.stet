// What the stage manager has to say about the cast.
import ../game
import ../rules/cover { acts_lost_without }
import ../rules/troupe { Performer }
import ../stage
import ../words { listed, names }

live note = if not stage.absent.is_empty() {
  "{@who_is_off} {outcome(stage.recast, stage.canceled)}"
} else if game.is_winter {
  @worry
} else {
  "Everybody is fit, and all twelve acts go on."
}

live who_is_off = if game.is_winter {
  "Suppose we had to do without {names(stage.absent)}."
} else {
  "{listed(game.circus.absences.map(it => "{it.who.label} {it.reason.words}"))}."
}

live worry = {
  losses =
    Performer.all.map(who => (who, acts_lost_without(who, game.circus.bill, game.circus.troupe)))
  if losses.max_by(it => it.1) is some((who, lost)) and lost > 0 {
    "If {who.label} needs a night off, we lose {lost.with_noun("act", "acts")}. Rehearse it below, then buy lessons for an understudy."
  } else {
    "Any one of them can take a night off, and all twelve acts go on. Splendid."
  }
}

fn outcome(recast: Int, canceled: Int) -> Text {
  changes = if recast == 0 { "" } else { "I've recast {recast.with_noun("act", "acts")}" }
  match (recast, canceled) {
    (0, 0) => "The casts stay as they are."
    (_, 0) => "{changes}, and the whole show goes on."
    (0, _) => "I have to cancel {canceled.with_noun("act", "acts")}."
    else => "{changes}, but have to cancel {canceled}."
  }
}

pub view ManagersNote() {
  <p role="status"><b>"Stage manager"</b> <span class="note">{@note}</span></p>
}
