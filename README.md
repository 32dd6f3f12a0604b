# The Understudy Circus

Six performers, twelve acts, and somebody always has a sore wrist. It's a game on one web page: you
have five tours of six nights in which to take as much money as you can.

- **In winter quarters,** buy lessons and apparatus, put acts on the bill, drag them into order and
  set the price. In the big top you can give anybody the night off, to rehearse what would happen.
  Undo takes back any of it until you set out.
- **On tour,** the stage manager recasts every night. Each role raises a performer's risk of waking
  up unwell, so rest your stars in the small towns. Watch the show, or skip to the takings.
- **The box office** shows which training paid off, by staging every night again without it.

The game is saved in the browser. It's written in Stet, whose pages are experimental, and it has only
been tried in Chromium.

    stet run --watch    # serves it at http://127.0.0.1:8080, with Node 22.15 or later
    stet test           # runs the tests, some of them in Chromium
    stet prove          # proves the claims
    stet release        # writes the site to site/dist

## The rules that it keeps

These are **proved,** for every troupe, bill and set of absences, whenever the code returns:

- Nobody fills two roles in one act, goes on without the stars that the role asks for, or goes on
  during their night off.
- An act is canceled only if no complete cast can be made from those who are there.
- The twelve advertised shares add up to the ticket, to the cent. Each ticket is refunded exactly the
  shares of the canceled acts, and a night adds exactly the rest of its sales to the cash.
- During a tour, the bill and the price are always the ones in that tour's record. No act is on the
  bill twice, or without its apparatus.
- A lesson adds one star and costs its fee, and apparatus costs its price. If either is refused,
  nothing changes.

These are **only tested:**

- That the stage manager picks the cast with the most star power, and of those the least tired.
- That each share is within a cent of its act's proportion of the billing.
- Crowds, fame, who falls ill, the amounts of the fees, and when a purchase or a change to the bill
  is refused.
- The advice: who is vital to an act, why an act has no cast, what a lesson would do, and the forecast.
- The box office. It's proved that a night's "bigger crowds" and "refunds saved" add up to the
  difference in takings between two shows at one price. Staging the right two is only tested.
- Saving, Undo, two tabs at once, and all that the page draws and says. The pictures and their
  movements were checked by eye, apart from how many figures each act has.

## What was decided

The brief leaves these open.

- A performer can be in any number of acts in a night. Being available means not having the night off.
- An act can only be billed if the full company could cast it.
- An act's share follows its draw and its place in the running order. A region's taste and a star's
  flair make the ticket worth more, but don't move the shares.
- People buy tickets for what's on the poster and the stars who appear, and then get their refunds.
- Training is judged with the bill, price, fame and absences held as they were. So two people who are
  both needed for an act each get the credit, and two spare understudies get none.
- The score is the takings, so spending never counts against it. There are no wages and no debts.

## The code

| In site/src | What's there |
|-|-|
| rules/ | The game as plain values, with its claims. Begin with casting.stet, show.stet and circus.stet |
| game.stet, stage.stet, screens.stet | The state: the saved game, what's in the ring, and the open screen |
| views/ | The screens, each with its styles |
| art/ | The tent, the performers and the 25 acts, in SVG |

A save holds what went into each night, and its show is worked out again from that. So a change to a
draw or a formula also changes the ledger of a game that's already saved, though not its cash.

The page uses Stet's look, tabs, dialogs, toasts, tooltips, icons, undo, sortable list and data table.
The poster and the lesson cards are lists of buttons with nothing to sort, so they aren't data tables.
The price has one thumb, so it's the browser's slider and not widgets/range_slider.
