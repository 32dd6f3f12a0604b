# The Understudy Circus

This is a game on one web page. You run a circus in which six performers have to fill twelve acts, and
somebody always has a sore wrist. You buy lessons so that the show can be recast when somebody is off,
and you have five tours of six nights in which to take as much money as you can.

## Running it

The game is written in Stet, whose pages are experimental, and it has only been tried in Chromium.

    stet run --watch       # serves it at http://127.0.0.1:8080, with Node 22.15 or later
    stet test              # runs the tests, some of them in Chromium
    stet test --scripts    # also runs those in test/, with `chromium` from PATH or CHROME_PATH
    stet prove             # proves the claims
    stet release           # writes the site to site/dist

## A first session

These steps go the same way in every new game. If you've played before, press "Start over" first.

1. You begin in winter quarters with $700.00. The stage manager warns, "If Bruno needs a night off, we
   lose 4 acts."
2. Press "Night off" on Bruno's card to rehearse that. The poster cancels The Iron Barbell, Custard
   Pies, Tug of War and Hand to Hand, and $1.69 of each $4.00 ticket would be refunded.
3. Open "Lessons". Mabel's row for strength says "Covers 3 acts". Press its "$150", which leaves you
   with $550.00.
4. Go back to "Big top", where Bruno is still off. The stage manager now says, "I've recast 3 acts, but
   have to cancel 1." Only Custard Pies is lost, and the refund is down to $0.28.
5. Press "Set out on tour", and then "Print the posters". That ends the rehearsal, and from here on luck
   decides who is unwell.
6. Press "Skip to the takings", close the receipt and open "Box office". The night is in the ledger, and
   Mabel's lesson has a row that will show whether it pays off.

## The rules

### In winter quarters

Each tour begins with a winter, which is the only time that you can buy anything or change the bill.
Undo takes back those choices until you set out or reload the page.

**Lessons.** A performer has up to three stars in each of seven skills. A lesson is one star that you
buy, and each performer has time for two lessons a winter. A first star costs $150, a second $450 and a
third $1,200, or a third less in the skill that the performer is gifted in.

**Acts.** An act has one to four parts, each of which needs some stars in one skill. The first part is
the lead. An act can take another's place on the bill once you own its apparatus and the full company
could cast it.

**Star power** is what good performers add to an act. Somebody with two stars in their part's skill adds
8 cents to what a ticket is worth, and somebody with three adds 25.

**The bill** always has twelve acts, and you choose their order. Each act has a *draw*, in cents, from
which its *billing* is worked out. The opener's billing is one and a half times its draw, the finale's
is double, and any other act's is just its draw. An act's billing is halved if its lead has the same
skill as the lead of the act before.

**The price** of a ticket is yours to set, from $1 to $50. The poster splits it into a *share* for each
act, in proportion to its billing and to nothing else.

**A rehearsal** lets you try the choices of a night on tour, in the big top. It isn't saved.

### Each morning on tour

**Strain** is how tired somebody is, from 4 to 100. It's also their chance in a hundred of being struck
by an ailment overnight. If more than two are struck, two of them are picked at random to wake up
unwell, and the rest are spared. The *risk* on a performer's card allows for that, so resting one person
can raise the others' risks a little. Reloading the page doesn't change anybody's luck.

Somebody who's unwell is off for the night. You give each of the others one of three duties, which
lasts for that night.

- **Full duty** is the usual one, and "Call back" returns somebody to it. Each part that they play adds
  two points of strain.
- **A night off** keeps them out of every act. Being off, or a winter, puts their strain back to four.
- **Light duty** is for two people at most. They're still available, but go on only where they're needed.
  Their strain is halved, rounding down but never below four, before their parts add to it.

**Two figures** help you to choose, and each button that can be pressed shows how it would change them,
or "±$0" if it wouldn't.

- Tonight's takings are to the cent, as things stand.
- Tomorrow's expected takings are the next town's, averaged over every set of people who could wake up
  unwell, each weighted by its chance. They suppose that nobody else is off or on light duty, and never
  look at the game's luck. They're to the nearest dollar, with a half rounded up. A tour's last night
  has no such figure.

### Casting the show

The stage manager casts each act afresh every night. A performer can be in any number of acts, but
nobody plays two parts in one act, or a part that they lack the stars for. An act is canceled only if
no complete cast can be made from those who aren't off.

1. **The people are picked first.** The stage manager takes the cast with the fewest people on light
   duty, then the most star power, and then the least strain. So if an act needs just one of two people
   on light duty, the one with more star power goes on, which can even raise the takings.
2. **Then they're given their parts.** An act's *usual cast* is the one that it would have that night
   with everybody on full duty, and it's whom "in for" names. People keep their usual parts, and the
   stand-ins take the rest, unless a change gives more star power or is the only way to fill the act.
   Then as few move as will do it. With no lessons and Kofi off, for example, Pip juggles the hats and
   Bruno is the Thief, "in for Pip".

Any tie that's left goes by the order of the company's cards, starting with the lead.

### The takings

**A ticket's worth** is the twelve billings added up, plus the star power of everybody who goes on. An
act counts half as much again here if its lead has the skill that the region loves. People buy tickets
for what's on the poster, so a canceled act's billing still counts.

**The crowd** goes by the town's turnout, which is shown on the route, and by your fame. It's rounded
down, and is never less than nobody or more than the tent's 600 seats.

    crowd = turnout × (1 + fame / 100) × (2 − price / worth)

The first town's turnout is 70, so with no fame, a $4.00 ticket that's worth $5.52 brings 89 people.

**Refunds** give everybody back the share of each canceled act. The rest of the sales are the takings,
which go to your cash. There are no wages and no debts.

**Fame** runs from 0, where it starts, to 100. After each show it gains a point for every full 30
tickets, and loses one for every canceled act.

### In the box office

Each night is staged again with the first day's troupe, and the same bill, price, fame, absences and
light duty. In each act, that troupe also has to do without anybody on light duty who sat it out, so an
understudy is credited for letting a colleague rest. The lessons share all that the night really took
beyond that, in two columns.

- **Refunds saved** are for the acts that went on, and that the first day's troupe couldn't have cast.
  The crowd times such an act's share goes to the bought stars that its cast needed for their parts, in
  proportion to their fees, and each of those counts one act saved. An understudy who didn't go on gets
  nothing.
- **Bigger crowds** are the rest. That's split among the acts, by the star power that each had over the
  first day's cast. An act's amount goes to all the bought stars that its cast have in their parts'
  skills, needed or not, in proportion to their fees.

Every split of money, here and on the poster, is in whole cents and loses none. The odd cents are carried
forward through the acts in running order, and through the lessons by performer, skill and star. So
$11.55 split one to three is $2.88 and $8.67.

A lesson is "Not toured yet" until a show has been given since it was bought. It has paid off on the
first tour by whose end it had earned its own fee.

### At the end

Your score is the takings of all five tours, and spending doesn't count against it. It earns one of five
ranks, which is kept back until the last night's receipt is closed or the page is reloaded.

## The page

- The game is saved in the browser after every change. If another tab has changed it, Undo forgets its
  steps, and a press that was meant for the old game does nothing but say why.
- The price and its forecast are for the price that will be charged, unless the slider is being held. A
  tap or a drag sets it, as one step to undo. A touch that's interrupted doesn't, and nor does one that
  sets off more up or down than sideways, which scrolls the page.
- Whatever the page says to somebody with a mouse and ordinary colors can also be read by touch, and in
  high contrast. A tap on a lesson, an apparatus or an act that can't be had says why, and the ledger
  has what the chart's tooltips say. A star that hasn't been learned is hollow. In high contrast the
  pictures, bars and dots keep their colors, and a risk has no bar under it.
- From 320 pixels wide upward, every caption and button can be read whole. Only the box office's chart
  and its two tables scroll sideways, inside their own boxes. The chart opens on the latest tour and
  returns there after each show, and the ledger keeps its takings in view.
- On a phone, the box office folds each night to its town and takings, and each lesson to its name,
  verdict and profit. A tap unfolds the rest, including what a lesson earned on each tour. On a wider
  screen, pressing a lesson's bar unfolds those amounts.

## Limits

- Undo keeps the last 1,000 steps, and each arrow key on the price is one.
- "Covers 2 acts" counts the billed acts that could then do without somebody who's now vital to them,
  even if somebody else still is.
- A double click on a lesson can buy two stars. Undo gives them back.
- A browser that's killed can lose its last minute of play.
- Two tabs that save within a few milliseconds can lose one change, and neither says so.
- A show stops if another tab changes the game, and goes on by itself if that tab changes it back.
- A save that can't be read is set aside in the browser's storage, as "circus.unread". You're told, and
  get a new game, but the page can't bring the old one back.
- A save that's been edited by hand can cheat, since its cash isn't checked against its ledger, nor its
  bill against its troupe. If it lacks one of the first day's stars, so does the troupe that its lessons
  are judged against.
- On a tablet, you have to scroll the training table sideways to see a lesson's profit and verdict.
- On a phone that's on its side, the show starts with most of the tent below the screen.
- In a short window, Shift+Tab can put the focus on a button that's hidden under the masthead.

## What is proved

The proofs hold for every troupe, bill and choice of duties. They cover the game's rules and not the
page, so it's only tested that each button makes the right move and that the screen shows the right
casts and amounts. A *move* is anything that the player does to the game, apart from Undo, starting over
and loading a save, which replace it whole.

These are proved about **winter quarters.**

- A lesson, a piece of apparatus or an act that you don't have yet can be had just when the rules above
  allow it and the cash is there. A lesson adds one star, and each purchase costs just its price.
- No move takes away a star or a piece of apparatus. None leaves an act on the bill twice, without its
  apparatus, or newly beyond the full company. A move that's refused changes nothing.
- The twelve shares add up to the ticket, and each is within a cent of its proportion.
- The people that the bill says an act can't do without are just those without whom it has no cast.
- During a tour, the bill and the price are always the ones in that tour's record.
- The buttons for setting out and starting over do nothing until the player has said yes in a dialog.
  This is the one proof about the page, and it rests on Stet's experimental model of one. It isn't proved
  that the yes was to that question, or that no other button does the same without asking.

These are proved about **duties and strain** on tour.

- Anybody who isn't unwell can be given any duty, except light duty when two others are on it, and that
  leaves everybody else as they were. No move brings back somebody who's unwell before the night is over.
- No more than two are on light duty, and none of them is off. Nobody is on it when a tour begins, or
  after a show.
- A night and a winter change each strain just as the rules say. Counting somebody's parts is only tested.
- No more than two wake up unwell, and their luck is drawn with the strains that last night left. It's
  only tested that more strain makes somebody likelier to fall ill.

These are proved about **the figures.**

- A night adds to the cash just what tonight's figure said.
- A button's offer is just the difference between the figures now and those after a trial of its change
  of duty. It's only tested that the trial makes the same change as the button.
- There's a figure for tomorrow just when the tour goes on. It uses the town, fame and strains that the
  next morning really has, and not who is then unwell.
- In that figure, the takings without any given people are exact, and the average is rounded to the
  nearest dollar. It's only tested that it averages the right shows, each by its right chance.

These are proved about **the show and its takings.**

- Nobody plays two parts in one act, goes on without the stars for their part, or goes on when they're off.
- An act is canceled only if no complete cast can be made. More stars, or fewer people off, never cancel
  an act or add to a ticket's refund, and light duty changes neither.
- The people are picked for the fewest on light duty, then star power, and then strain.
- The parts are given for star power, and then to keep the most people in their usual ones. Nobody is
  moved for nothing: putting them back would cost star power, or move a colleague who has kept their part.
- Giving out the parts doesn't change who goes on, or the crowd, refunds, takings, fame or strains.
- Each ticket is refunded exactly the shares of the canceled acts, and the rest of the sales go to the
  cash. The receipt has a line for each canceled act, and the sales less those lines are the takings.
- A night adds just the show that was given to the ledger. No other move changes the ledger, and none but
  a show or a purchase changes the cash.
- Working out a show never panics or hangs.

These are proved about **the box office,** in any game whose save hasn't been edited.

- Every star that was bought is listed as a lesson.
- On every tour, the lessons' earnings add up, to the cent, to what the tour took beyond what the first
  day's troupe would have taken. Each split loses no cent, and is within a cent of its weights.
- A lesson's two columns add up to what it earned night by night. On no night is that less than nothing,
  and it's nothing unless its pupil had the star and performed in its skill.
- An act is saved, and saves the crowd times its share, just when the rules say. It's only tested which
  lessons get that money, and that it goes in the right column.
- "Not toured yet" and the tour on which a lesson paid off follow the rules.

The proofs are about calls that return, and suppose that memory doesn't run out. They hold for whatever
the game's tables say, so tests write out the parts, draws, prices, fees, towns and first stars again.

## What is checked as the game runs

A save is read only if its numbers are in range, no act is billed twice or without its apparatus, two at
most are on light duty and neither is off, and any tour under way has the bill and the troupe that it set
out with. Each move checks that the saved game is the one that the player saw, and the compiler checks
that nothing is saved in any other way.

## What is only tested

Everything else is only tested, along with the exceptions that are named above.

- Billing, star power, worth, crowds, fame, tomorrow's figure and each lesson's own earnings are compared
  with plain counts. The risks and chances are compared with the mornings that are really drawn.
- Tests cover rehearsals, how ties are broken, the order of the seasons, moving an act, the reason that a
  refusal gives, the score and the rank. They also check that each lesson is listed once, that the first
  bill can be cast, that the same seed gives the same luck, and that the figures don't depend on it.
- Tests cover the advice: how many acts somebody is vital to, why an act has no cast, what a lesson would
  do, and the price's forecast.
- Tests read the page back. They follow the first session above, hold every receipt of a well-played game
  to the poster and the cash, and check that the ring, its caption and the poster show the same parts.
- Tests cover saving, Undo and two tabs at once, and set the price by taps, drags, swipes and keys in
  shuffled orders. A real save is kept in site/src/golden, and has to go on giving the same ledger.
- The scripts in test/ take two games through every screen and dialog. They measure contrast, tap whatever
  has a tooltip, and look for words that don't fit. Touch and high contrast are Chromium's emulations,
  and not a real phone or Windows, and the fonts are those of the machine.

The pictures and their movements were checked by eye, apart from who is in them.

## The code

Begin with `Show.new` in rules/show.stet, which stages one night. Then read casting.stet and parts.stet,
which it calls, and circus.stet, which is a whole game.

| In site/src | What's there |
|-|-|
| rules/ | The game as plain values, with its claims |
| rules/duty.stet, strain.stet, illness.stet | Who is off or on light duty, how tired they are, and who falls ill |
| rules/outlook.stet, credit.stet, payoff.stet | The two figures, and what the lessons earned |
| rules/lemmas/ | The proofs that compare one show with another |
| game.stet, stage.stet, screens.stet | The state: the saved game, what's in the ring, and the open screen |
| starting_over.stet | The question that comes before a new game |
| views/ | The screens, each with its styles |
| art/ | The tent, the performers and the 25 acts, in SVG |

A file's tests are beside it. The helpers that they share are in driving.tests for the page, and in
rules/setups.tests and rules/good_game.tests for games to start from. The scripts in test/ drive the built
site for what a page test can't do, such as turn on high contrast. Add any new screen or dialog to
test/support/scenes.mjs, so that they look at it too.

A save holds what went into each night, and its show is worked out again from that. So a change to a draw
or a formula also changes the ledger of a game that's already saved, though not its cash. The tests in
sample_save.tests fail if it changes the sample save's.

The page uses Stet's look, tabs, dialogs, toasts, tooltips, icons, undo, sortable list and data table.
The poster and the lesson cards are lists of buttons with nothing to sort, so they aren't data tables.
The price has one thumb, so it's the browser's slider and not widgets/range_slider.
