// Draws an act in the ring.
import ../rules/acts { Act }
import ../rules/troupe { Performer }
import ./small_acts

// Any role that `cast` leaves out is drawn as a silhouette.
pub view Scene(act: Act, cast: [Performer]) {
  match act {
    :cartwheels => <small_acts.Cartwheels cast={cast}/>
    :cascade => <small_acts.Cascade cast={cast}/>
    :barbell => <small_acts.Barbell cast={cast}/>
    :pies => <small_acts.Pies cast={cast}/>
    :barrel => <small_acts.Barrel cast={cast}/>
    :rabbit => <small_acts.Rabbit cast={cast}/>
    :rope => <small_acts.Rope cast={cast}/>
    :hats => <small_acts.Hats cast={cast}/>
    :tug => <small_acts.Tug cast={cast}/>
    :plates => <small_acts.Plates cast={cast}/>
    :hoop => <small_acts.Hoop cast={cast}/>
    :lift => <small_acts.Lift cast={cast}/>
    :pyramid => <small_acts.Pyramid cast={cast}/>
    :sleeper => <small_acts.Sleeper cast={cast}/>
    else => {}
  }
}
