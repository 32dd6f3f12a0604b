# Reviews

## 2027-01-09, at d66b5fd

Two bugs were found, both in the page. None was found in the casts or the money.

### What was tried

All of it was on the built site, in Chromium. Touch was Chromium's emulation, and not a real phone.

- 18 whole games (540 nights) with random lessons, acts, prices, duties and reloads, half of them begun
  with extra cash. Every cast, part, "in for", figure, offer, risk, receipt and lesson's row was read
  from the page, and agreed with a separate model of the rules. So did the fame and strains.
- Double clicks and taps on the steps that can't be undone, a held Enter, Undo, dragging acts and the
  price by mouse and by finger, everybody off at once, and widths from 320 to 1,400 pixels.
- Two tabs, a full storage, a save cut short, and seven saves edited by hand.

### Bugs

**1. On a touch screen, the bill can show a ticket price that isn't the one charged.**

- Input: in a new game at 390 by 844, open "The bill". With one finger, drag the price from $4.00 to
  $7.00 and back to $4.00, and only then let go. Tap "Charge $5.50".
- Right: the panel reads $5.50, with 550 tickets and $3,025.00 of sales, since that's now the price.
  It does with a mouse.
- Seen: the price is saved as $5.50, and the twelve shares add up to that. But the panel and its slider
  still say $4.00, with 698 tickets and $2,792.00. The button seems to do nothing, however often it's
  tapped. The panel is right again once the screen is left and opened again.
- Undo is hidden in the same way. Drag to $7.00 and let go, drag away and back to $7.00, and tap Undo.
  The panel still says $7.00, and the tour then sets out at $4.00. The question before setting out
  does give the true price.

**2. The ring's caption is cut off on a screen 1,024 pixels wide,** such as a tablet on its side.

- Input: open the sample save (site/src/golden/night_27.json) at 1,024 by 768, and press The Ring of
  Steel on the poster.
- Right: all four parts can be read, the last being "Mabel, Flyer, Aerial ★★". The caption is where
  the page says who plays what, and who is in for whom.
- Seen: the last part runs 47 pixels past the ring's edge, reads "Mal", "Flye" and "Aeri", and can't
  be scrolled to. It's cut at widths from 1,016 to 1,068 here, which will vary with the fonts.

### For the owner to decide

README.md names the first three as gaps.

- **Two tabs that save at the same instant lose one change, and neither says so.** A night off for Pip
  in one and for Kofi in the other left just one of them off, in ten tries of ten. It took a script to
  press both at once.
- **A save that can't be read is set aside, and the page has no way to get it back.** The player is
  told, and gets a new game. The old text is kept in the browser's storage, as "circus.unread".
- **An edited save can cheat.** The sample save with $999,999 in cash opens with no warning.
- **A show that another tab stopped can start again by itself.** Raise the curtain, and in a second tab
  give Pip the night off, which stops the show. Call him back there, and the first tab goes on with
  the show and banks the night, with no further press.
- **Each step of an arrow key on the price is a step of Undo.** After a lesson, holding the key from
  $4.00 to $7.00 puts that lesson 31 presses of Undo away.

### What's called proved

These six slips were made together in a scratch copy, and `stet prove` still proved all 213 claims. The
tests weren't run on that copy. None of the slips is in the program, but the proofs don't rule them out:

- A button for light duty shows the offer for a night off.
- Tomorrow's figure is worked out for the first day's troupe.
- Everybody is stricken by an even chance, whatever their strain.
- "Bigger crowds" and "Refunds saved" change places.
- The ring and the poster ignore who is off.
- Setting the price also sets out on tour, without asking.

## 2027-01-09, a second review, at 623b6f3

This one looked where the first didn't. It found four more bugs, all in the page, and none changes a
cast or an amount. The first review's two haven't been fixed.

### What was tried

All of it was on the site that `stet release` writes, in Chromium. Touch and high contrast were
Chromium's emulations, and not a real phone or Windows. These held:

- The advice, for 150 random troupes and bills, against a separate model: every lesson's hint, "Vital
  to", "Can't do without", the manager's worry, why an act is canceled, and the price's forecast.
- Who really falls ill. Over 2,000 seeds of the sample save, each was within two points of the risk shown.
- A game with all 60 lessons, begun with extra cash. Its slowest press took 0.2 seconds, or 0.9 with the
  processor slowed six times.
- Sorting both tables by every column, both ways. A tour and the bill by keyboard. Undo while an act is
  lifted, a show that ends behind the help, Back to an older copy of the page, blocked storage and dark mode.

Five games' screens were also searched for text that's cut off or overlaps, at 28 widths from 320 to 1,920.

### Bugs

**1. In high contrast, the lessons show everybody with three stars in every skill.**

- Input: turn on forced colors, as a Windows contrast theme does (`forced-colors: active` in Chromium's
  tools). In a new game, open "Lessons".
- Right: Mabel has two stars in aerial, one in balance and none in the rest, as she does in ordinary
  colors. This is the one screen that lists people's stars, and lessons are chosen by them.
- Seen: all 42 rows read "★★★", with the three stars alike, in a light theme or a dark one. A known
  skill's name is still bold, but one star can't be told from two.
- In the sample save's box office, the bars under "Earnings by tour, against fees" vanish too, and so
  do the colors in the chart's key, so it no longer says whose dot is whose.

**2. On a touch screen, what a lesson earned on each tour can't be read.**

- Input: open the sample save (site/src/golden/night_27.json) at 390 by 844 with touch. In "Box office",
  unfold "Odile, 3rd star in balance", and tap its bar, or hold a finger on it.
- Right: the tours' amounts can be had, such as "Tour 4: $2,817.34", as they can by mouse or keyboard.
  SPEC.md has the box office show training over several tours, and README.md says that on a phone a tap
  unfolds the rest of the row.
- Seen: the bar takes the focus, but nothing appears. Those amounts aren't written anywhere else, and no
  key says which color is which tour.

**3. On a touch screen under 350 pixels wide, "Raise the curtain" runs off the edge.**

- Input: at 320 by 568 with touch, set out on tour in a new game.
- Right: the game's main button fits on the screen, as it does at 360.
- Seen: it ends 30 pixels past the edge, and reads "Raise the curta". All five screens then scroll
  sideways while the circus is on tour. It can still be pressed. The widths will vary with the fonts.

**4. Undo forgets a purchase after 1,000 more steps.** That's rare, but each arrow key on the price is a step.

- Input: in a new game, teach Mabel juggling. On the price, press Right 90 times and Left 90 times, and
  do that six times in all, which is under a minute of holding the keys. Press Undo until it's disabled.
- Right: the cash is $700.00 and the price $4.00. README.md says that Undo takes back any of the winter's
  choices until you set out or reload, and names no limit.
- Seen: Undo stops after 1,000 presses, with $550.00 in cash, the lesson kept and the price at $10.00.

### For the owner to decide

- **A browser that's killed loses the latest nights.** Two nights of the sample save were played, and
  Chromium was killed three seconds later. It opened on night 27 again, with $5,774.67 less and no
  warning. Closing it normally kept both. `stet doc PAGES.saving` says that up to a minute can go.
- **On a tablet, or a phone on its side, the training table hides its answer.** From 769 to about 900
  pixels wide, the profit and "Paid off on tour 3" are out of sight until the table is scrolled sideways.
  At 1,180 the verdict still runs past the edge. The ledger keeps its takings in view at those widths.
- **A double click on a lesson buys two stars.** On Mabel's juggling, "$150" takes $600 and both her
  lessons for the winter. Undo gives them back.
- **Scrolling with a finger that lands on the price's slider sets the price.** One swipe straight down
  took it from $4.00 to $10.20. The panel shows the new price.
- **On a phone on its side, the show starts out of sight.** At 844 by 390, "Raise the curtain" leaves all
  but the top of the tent below the screen, and the acts go by until the player scrolls.
- **Shift+Tab can put the focus on a button that's hidden under the masthead.** At 800 by 600, that
  happened on 2 of 30 lessons' buttons, where Enter would buy the lesson.
