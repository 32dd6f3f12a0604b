// The figures to choose by: what tonight will take, and what tomorrow should.
import ../rules/outlook { Figures }
import ../words { money, price_tag }

pub view Takings(figures: Figures) {
  <section class="figures sheet" aria-label="Takings tonight and tomorrow">
    <dl>
      <div><dt>"Tonight's takings"</dt><dd>{money(figures.tonight)}</dd></div>
      if figures.tomorrow is some(tomorrow) {
        <div><dt>"Tomorrow's expected takings"</dt><dd>{price_tag(tomorrow)}</dd></div>
      }
    </dl>
    if figures.tomorrow is none {
      <p>"It's the tour's last night, and winter rests everybody."</p>
    }
  </section>
}

// What a button would do to those figures.
pub view Change(change: Figures, id: HtmlName) {
  <span class="offer" id={id}>
    <Amount cents={change.tonight} text={money(change.tonight)} day="tonight"/>
    if change.tomorrow is some(tomorrow) {
      " "
      <Amount cents={tomorrow} text={price_tag(tomorrow)} day="tomorrow"/>
    }
  </span>
}

view Amount(cents: Int, text: Str, day: Str) {
  // A loss is written with its minus sign already.
  live sign = if cents > 0 { "+" } else if cents == 0 { "±" } else { "" }

  <small><b class.gain={cents > 0} class.loss={cents < 0}>"{@sign}{text}"</b> " {day}"</small>
}
