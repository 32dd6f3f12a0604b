# Reviews

## 2027-01-09, at d66b5fd

Two bugs were found, both in the page. None was found in the casts or the money.

### What was tried

All of it was on the built site, in Chromium. Touch was Chromium's emulation, and not a real phone.

- 18 whole games (540 nights) with random lessons, acts, prices, duties and reloads, half of them begun
  with extra cash. Every cast, part, "in for", figure, offer, risk, receipt and lesson's row was read
  from the page, and agreed with a separate model of the rules. So did the fame and strains.
- Double clicks and taps on the steps that can't be undone, a held Enter, Undo, dragging acts and the
  price by mouse and by finger, everybody off at once, and widths from 320 to 1,400 pixels.
- Two tabs, a full storage, a save cut short, and seven saves edited by hand.

### Bugs

**1. On a touch screen, the bill can show a ticket price that isn't the one charged.**

- Input: in a new game at 390 by 844, open "The bill". With one finger, drag the price from $4.00 to
  $7.00 and back to $4.00, and only then let go. Tap "Charge $5.50".
- Right: the panel reads $5.50, with 550 tickets and $3,025.00 of sales, since that's now the price.
  It does with a mouse.
- Seen: the price is saved as $5.50, and the twelve shares add up to that. But the panel and its slider
  still say $4.00, with 698 tickets and $2,792.00. The button seems to do nothing, however often it's
  tapped. The panel is right again once the screen is left and opened again.
- Undo is hidden in the same way. Drag to $7.00 and let go, drag away and back to $7.00, and tap Undo.
  The panel still says $7.00, and the tour then sets out at $4.00. The question before setting out
  does give the true price.

**2. The ring's caption is cut off on a screen 1,024 pixels wide,** such as a tablet on its side.

- Input: open the sample save (site/src/golden/night_27.json) at 1,024 by 768, and press The Ring of
  Steel on the poster.
- Right: all four parts can be read, the last being "Mabel, Flyer, Aerial ★★". The caption is where
  the page says who plays what, and who is in for whom.
- Seen: the last part runs 47 pixels past the ring's edge, reads "Mal", "Flye" and "Aeri", and can't
  be scrolled to. It's cut at widths from 1,016 to 1,068 here, which will vary with the fonts.

### For the owner to decide

README.md names the first three as gaps.

- **Two tabs that save at the same instant lose one change, and neither says so.** A night off for Pip
  in one and for Kofi in the other left just one of them off, in ten tries of ten. It took a script to
  press both at once.
- **A save that can't be read is set aside, and the page has no way to get it back.** The player is
  told, and gets a new game. The old text is kept in the browser's storage, as "circus.unread".
- **An edited save can cheat.** The sample save with $999,999 in cash opens with no warning.
- **A show that another tab stopped can start again by itself.** Raise the curtain, and in a second tab
  give Pip the night off, which stops the show. Call him back there, and the first tab goes on with
  the show and banks the night, with no further press.
- **Each step of an arrow key on the price is a step of Undo.** After a lesson, holding the key from
  $4.00 to $7.00 puts that lesson 31 presses of Undo away.

### What's called proved

These six slips were made together in a scratch copy, and `stet prove` still proved all 213 claims. The
tests weren't run on that copy. None of the slips is in the program, but the proofs don't rule them out:

- A button for light duty shows the offer for a night off.
- Tomorrow's figure is worked out for the first day's troupe.
- Everybody is stricken by an even chance, whatever their strain.
- "Bigger crowds" and "Refunds saved" change places.
- The ring and the poster ignore who is off.
- Setting the price also sets out on tour, without asking.
