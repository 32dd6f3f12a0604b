# The Understudy Circus

Six performers, twelve acts, and somebody always has a sore wrist. It's a game on one web page: you
have five tours of six nights in which to take as much money as you can.

- **In winter quarters,** buy lessons and apparatus, put acts on the bill, drag them into order and
  set the price. Undo takes back any of that until you set out or reload the page. In the big top you
  can give anybody the night off or light duty, to rehearse what would happen.
- **On tour,** the stage manager recasts every night. Each role raises a performer's risk of waking
  up unwell. A night off or light duty lowers it, and each button shows what it would do to tonight's
  takings and to tomorrow's, so weigh the one against the other. Watch the show, or skip to the takings.
- **The box office** shows which lessons paid off, by sharing out what training added to each night.

The game is saved in the browser. It's written in Stet, whose pages are experimental, and it has only
been tried in Chromium.

    stet run --watch       # serves it at http://127.0.0.1:8080, with Node 22.15 or later
    stet test              # runs the tests, some of them in Chromium
    stet test --scripts    # also runs those in test/, with `chromium` from PATH or CHROME_PATH
    stet prove             # proves the claims
    stet release           # writes the site to site/dist

## Light duty

On tour, anybody who isn't unwell can be put on light duty for one night, and two at most can be on it.
Nobody is both resting and on light duty: choosing one ends the other, and "Call back" means full duty.

- They're still available, so no act is canceled for it. For each act, the stage manager picks a
  complete cast with the fewest of them, then the most star power, then the least tired.
- After the show their strain is halved, rounding down but never below four. Then each role adds its
  usual two points.

## Who plays which part

The stage manager first picks who goes on in an act, as above, and then gives those people their parts.
That's the same for illness, nights off and light duty, on tour and in rehearsal.

- An act's usual cast is that night's, with everybody there and on full duty. It's whom "in for" names.
- Anybody who goes on and is in the usual cast keeps their usual part, and the stand-ins take the rest.
- Somebody still changes parts if that gives the act more star power, or if these people couldn't
  otherwise fill it. Then as few of the usual cast move as will do it.
- Any tie that's left goes by the company's order, starting with the lead.

## The figures

- **Tonight's takings** are to the cent, as things stand.
- **Tomorrow's expected takings** are to the nearest dollar. They're the next town's takings, averaged
  over every set of people who could wake up unwell, each weighted by its chance. They use the fame and
  strains that tonight would leave, with nobody resting or on light duty, and never the game's luck.
- Each button that can be pressed shows how much it would change both figures, as they're shown.
- A tour's last night has only tonight's figures, since winter rests everybody. Winter has neither.

## How a lesson is judged

A lesson is one star that was bought, and has its own row and its own fee. Each night is staged again
with the first day's troupe, and the same bill, price, fame, absences and light duty. In each act, that
troupe must also do without anybody on light duty whom the real cast did without, so an understudy is
credited for letting a colleague sit out. What the night really took beyond that is its gain, and the
lessons share all of it. They go by the parts as they're given above, in an old save too.

- **Refunds saved.** An act is saved if it went on, and the first day's troupe couldn't have cast it.
  The crowd times its share goes to the bought stars that its cast needed for their roles, in
  proportion to their fees, and each counts one act saved. An understudy who didn't go on gets nothing.
- **Bigger crowds** is the rest. It's split among the acts, by the star power that each had over the
  first day's best cast. An act's part goes to all the bought stars that its cast have in their roles'
  skills, needed or not, in proportion to their fees.
- Every split is in whole cents and loses none, and each part is within a cent of its proportion.
- A lesson is "Not toured yet" until a show has been given since it was bought. It has paid off on
  the first tour by whose end it had earned its own fee.

## What the screen shows

- Unless the slider is being held, the price and the forecast are for the price that will be charged.
  A tap or a drag sets it, as one step to undo. A touch that scrolls the page, or is interrupted, doesn't.
- What the page tells somebody with a mouse and ordinary colors can also be read by touch, and in high
  contrast. A tap on a lesson, an apparatus or an act that can't be had says why, and the ledger has
  what the chart's tooltips say.
- From 320 pixels wide upward, every caption and button can be read whole, and the page never scrolls
  sideways. Only the box office's chart and its two tables do, inside their own boxes.

## Limits

- Undo keeps the last 1,000 steps, and each arrow key on the price is one.
- A browser that's killed can lose its last minute of play.
- A lesson's "Covers 2 acts" counts the billed acts that could then do without somebody who's now vital
  to them, even if somebody else still is.

## The rules that it keeps

These are **proved,** for every troupe, bill and choice of who is off or on light duty. The proofs
cover the game's rules, and not the page. That each button makes the right move, and that the screen
shows the right casts and amounts, is only tested.

A *move* is anything that the player does to the game, apart from Undo and starting over. *Star power*
is what a cast's second and third stars add to a ticket's worth. *Strain* is how tired somebody is.

The show:

- Nobody fills two roles in one act, goes on without the stars that the role asks for, or goes on
  during their night off.
- An act is canceled only if no complete cast can be made from those who are there. More stars, or
  fewer people off, never cancel an act or add to a ticket's refund.
- Light duty never cancels an act or changes a ticket's refund, and no act uses more people on light
  duty than it has to. Of the casts with that few, the stage manager picks the one with the most star
  power, and of those the least tired.
- Giving out the parts doesn't change who goes on in an act, or the night's crowd, refunds, takings,
  fame or strains.
- The parts are given out for the most star power, and then to keep the most people in their usual ones.
- Nobody is moved for nothing: if the same people could put somebody back in their usual part, that
  would cost star power, or move a colleague who has kept theirs.
- Working out a show never panics or hangs.

The money:

- The twelve advertised shares add up to the ticket, to the cent. Each is within a cent of its fair
  part, going by the act's billing, which is its draw adjusted for its place in the running order.
- Each ticket is refunded exactly the shares of the canceled acts, and a night adds exactly the rest
  of its sales to the cash. The receipt has a line for each canceled act, which is the crowd times
  its share, and the sales less those lines are the takings.
- A night adds just the show that was given to the ledger. No other move changes the ledger, and none
  but a show, a lesson or a purchase changes the cash.

The figures:

- A night adds to the cash just what tonight's figure said.
- A button's offer is just the difference between the figures now and those after a trial of its
  change of duty. That the trial makes the same change as the button is only tested.
- There's a figure for tomorrow just when the tour goes on. It's worked out from the town, fame and
  strains that the next morning really has, and not from who is then unwell.
- Tomorrow's figure is an average over who could be unwell. The takings without any given people are
  worked out exactly, and the average is rounded to the nearest dollar. That it averages the right
  shows, each by its right chance, is only tested.

The lessons, in any game whose save hasn't been edited:

- Every star that was bought is listed as a lesson.
- On every tour, the lessons' earnings add up, to the cent, to what the tour took beyond what the
  first day's troupe would have taken. That troupe has the same people off, and does without anybody
  on light duty who sat an act out.
- A lesson's "bigger crowds" and "refunds saved" add up to what it earned night by night. On no night
  is that less than nothing, and it's nothing unless its pupil had the star and performed in its skill.
- An act is saved just when it went on and the first day's troupe had no cast for it without those
  who sat it out. It saved the crowd times its share. Which lessons get that money, and that it's
  counted as "refunds saved" and not as "bigger crowds", is only tested.
- A lesson is said to have paid off on the first tour by whose end it had earned its own fee. It's
  "Not toured yet" just when no show has been given by a troupe that had its star.

Nights off and light duty:

- On tour, anybody who isn't unwell can be given the night off, full duty, or light duty unless two
  others are on it. That leaves everybody else as they were. No move brings back somebody who's unwell
  before the night is over.
- No more than two are on light duty, and none of them is resting or unwell. Nobody is on it when a
  tour begins, or after a show.
- Each role adds two points of strain, up to 100, and a night off or a winter puts it back to four.
  Light duty first halves it, though not to less than four. Counting somebody's roles is only tested.
- No more than two people wake up unwell, and the draw is given the strains that last night left.
  That more strain makes somebody likelier to fall ill is only tested.

Winter quarters:

- A lesson is given just when it's winter, the cash is there, and the pupil has fewer than three
  stars and has had fewer than two lessons that winter. It adds that one star and costs its fee.
  Apparatus is sold just when it's winter, it isn't owned and the cash is there, and costs its price.
  No move takes away a star or a piece of apparatus.
- An act can be billed just when it's winter, it isn't on the bill, its apparatus is owned and the
  full company could cast it. No move leaves an act on the bill twice, without its apparatus, or
  newly beyond the full company.
- During a tour, the bill and the price are always the ones in that tour's record.
- A move that's refused changes nothing.
- The people that the bill says an act can't do without are just those without whom it has no cast.
- The buttons for setting out and starting over do nothing until the player has said yes in a dialog.
  This is the one proof about the page, and rests on Stet's experimental model of one. That the yes
  was to that question, and that no other button does the same without asking, isn't proved.

**Where the proofs stop.** They're about calls that return, and suppose that memory doesn't run out.
They hold for whatever the tables say, so tests write out the roles, draws, prices, fees, towns and
first stars a second time. Undo, starting over and loading a save replace the whole game, so the rules
about moves don't cover them.

These are **checked at run time,** as a save is read: that its numbers are in range, that no act is
billed twice or without its apparatus, that two at most are on light duty tonight and neither is off,
and that a tour under way has the bill and the troupe that it set out with. A save that fails is set
aside. Its cash isn't checked against its ledger, nor its bill against its troupe, so a save that's
been edited by hand can cheat.

Each move is also checked as it's made: the saved game has to be the one that the player saw. The
compiler checks that nothing is saved in any other way.

These are **only tested:**

- That the page shows those casts, shares, refunds, risks, figures and offers. Tests read back every
  receipt of a well-played game, up to a full house, and hold it to the poster and the cash.
- Tomorrow's figure, against a plain count of every way that the morning could go, and each set's
  chance against the mornings that are really drawn. That the figures don't depend on the game's luck.
- That a rehearsal keeps to the rules of light duty, and how a tie between equal casts, or between
  equal ways to give out the parts, is broken. That the ring, its caption and the poster show the same
  parts, and whom "in for" names.
- That the first bill can be cast, and that the seasons come in order.
- Billing, flair, worth, crowds and fame, against a plain count. That the risk shown is the
  chance of falling ill, and that the same seed gives the same luck.
- That moving an act keeps the others in order, and which reason a refusal gives.
- The rest of the advice: how many acts somebody is vital to, why an act has no cast, what a lesson
  would do, and the forecast.
- That each lesson is listed once, its acts saved, and its own part of each column. Each split is
  proved to lose no cent and to be within a cent of its weights, but that those are the right fees
  and star power is tested against a plain count. Adding up the ledger to make the score, and the rank.
- Saving, Undo and two tabs at once. A real save is kept in site/src/golden, and has to go on giving
  the same ledger.
- That the price shown is the one charged, after taps, drags, swipes, keys and Undo in shuffled orders.
- The rest of "What the screen shows". The scripts in test/ take two games through every screen and
  dialog. They measure the words' contrast in a light theme and a dark one, tap whatever has a tooltip,
  and look for words that don't fit at the tightest width of each layout. Touch and high contrast are
  Chromium's emulations, and not a real phone or Windows, and the fonts are those of the machine.
- All else that the page draws and says. The pictures and their movements were checked by eye, apart
  from who is in them.

## What was decided

The brief leaves these open.

- A performer can be in any number of acts in a night. Being available means not having the night off.
- An act can only be billed if the full company could cast it.
- An act's share follows its draw and its place in the running order. A region's taste and a star's
  flair make the ticket worth more, but don't move the shares.
- People buy tickets for what's on the poster and the stars who appear, and then get their refunds.
- A split's odd cents are carried forward: through the acts in running order, and through the lessons
  by performer, skill and star. So $11.55 split one to three is $2.88 and $8.67.
- If a save has been edited to lack one of the first day's stars, the troupe that it's judged against
  lacks that star too, so that no night's gain is less than nothing.
- On a phone, a lesson's row has its name, verdict and profit, and a tap unfolds the rest. The chart
  opens on the latest night's tour, and goes back there after each show.
- An unfolded lesson lists what it earned on each tour. On a wider screen, pressing its bar unfolds that.
- A finger that sets off from the slider more up or down than sideways is scrolling, wherever it goes
  next. One that sets off sideways is dragging.
- A star that hasn't been learned is hollow. In high contrast the pictures, bars and dots keep their
  colors, since the chart's key goes by them, and a performer's risk is a figure with no bar under it.
- Where the tabs' names don't fit on one line, they take two.
- On a phone, a night in the ledger has its town and takings, and a tap unfolds the rest. On a screen
  that's wider, but too narrow for the whole ledger, the takings stay in view as it scrolls.
- Half a dollar of tomorrow's figure is rounded up. A button that would change nothing says "±$0", and
  one that can't be pressed, as during the show, has no figures.
- The game's very last night says that winter rests everybody, as every tour's last night does.
- A rehearsal of light duty is for two at most, and like a rehearsed night off, it isn't saved.
- Light duty can raise tonight's takings. If two are on it and an act needs just one of them, the one
  with more star power goes on, who may have sat it out while they were on it alone.
- Nobody goes on without the skill, so a regular gives up their part if the act can't be filled with
  them in it. With no lessons and Kofi off, Pip juggles the hats and Bruno is the Thief, "in for Pip".
- The rank is kept back until the last night's receipt is closed, which a reload also does.
- If more than two people would wake up unwell, two of them are picked at random. The risk that the
  page shows allows for that, so resting one person can raise the others' a little.
- If another tab has changed the game, Undo forgets its steps. A click or a yes that was meant for the
  old game does nothing, and the page says why. Two tabs that save within a few milliseconds can still
  lose one change, since a browser has no lock on its storage.
- The score is the takings, so spending never counts against it. There are no wages and no debts.

## The code

| In site/src | What's there |
|-|-|
| rules/ | The game as plain values, with its claims. Begin with casting.stet, parts.stet, show.stet and circus.stet. The figures are in outlook.stet |
| game.stet, stage.stet, screens.stet | The state: the saved game, what's in the ring, and the open screen |
| starting_over.stet | The question that comes before a new game |
| views/ | The screens, each with its styles |
| art/ | The tent, the performers and the 25 acts, in SVG |

The scripts in test/ drive the built site for what a page test can't do, such as turn on high contrast.
A new screen or dialog goes in test/support/scenes.mjs, so that they look at it too.

A save holds what went into each night, and its show is worked out again from that. So a change to a
draw or a formula also changes the ledger of a game that's already saved, though not its cash.
The tests in views/ledger.tests fail if it changes the sample save's.

The page uses Stet's look, tabs, dialogs, toasts, tooltips, icons, undo, sortable list and data table.
The poster and the lesson cards are lists of buttons with nothing to sort, so they aren't data tables.
The price has one thumb, so it's the browser's slider and not widgets/range_slider.
