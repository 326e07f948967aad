# Meeting Under the Mountain

This is a game for the terminal, in which you drive a railway tunnel through 1,800 m of hidden rock. You have a crew at each end, and you win if their passages meet by the deadline. Every week spent surveying is a week not digging, but crews that don't survey will probably pass each other in the dark.

    stet build
    tmp/main                # a random mountain
    tmp/main --mountain 7   # the same mountain and luck every time

## How to play
Each week, you read a report and type an order for each crew, west first, as in `dig survey`. You can shorten that to `d s`, and a single order goes to both crews.

| Order | What the crew does that week |
|-|-|
| `dig` | It advances as fast as the rock and its wagons allow. |
| `probe` | It drills 250 m ahead, to see the rock and to stop any fault there from bursting in. |
| `line` | It bricks up weak or wet ground, or works at clearing a roof fall. |
| `pump` | It lifts the water that has gathered at its face, which is the end that it's digging. |
| `survey` | It measures where its face is, so that new digging can ease back to the planned line. |
| `rest` | It does nothing, though the wagons still haul rubble out. |

Probe when the geologist warns you, line before a roof can fall, and survey two or three times with each crew. When you hear hammers off to one side, turn toward them with a line such as `steer west 2 north`.

Each crew can hire drills for hard rock, an engine for a long haul and pumps for a wet face, as in `hire west drills` and `return west drills`. A machine takes at least a week to arrive, and its rent comes from a purse of £2,000. Steering, hiring and returning take no time. Type `help` for all the numbers, or `quit` to leave.

### Reading a report
This command plays the first two weeks of mountain 7, and shows the second week's news and the next report:

    $ printf 'dig\ndig survey\n' | tmp/main --mountain 7 | tail -n 14
    West: Dug about 60 m.
    East: Surveyed. The face is on the line (±0.1). The doubt was ±0.1.

    == Week 3 of 35 ==
        W ===>..???????................???????.......??????.........<~ E
    West  120.1 m (±1.1) in, on the line (±0.7)
          In shale, 60 m a week. Wagons take 69 loads, siding has 0 of 30.
          Roof: 120 m is weak and unlined. It's safe for 2 weeks.
    East  40.0 m (±0.1) in, on the line (±0.1)
          In limestone, 40 m a week. Wagons take 65 loads, siding has 0 of 30.
          Water: 0 barrels at the face, 40 a week coming in. Slows at 100.
    Left to dig: 1639.9 m (±1.1).
    Purse: £2,000. Rent: £0 a week.
    Orders for west and east?

**The chart** runs from the west portal to the east one, and each mark stands for 30 m. The faces are `>` and `<`, or `*` if they share a mark. Rock that either crew has dug or probed is shown as `#` for granite, `~` for limestone, `:` for sandstone, `=` for shale and `X` for the shattered rock of a fault. The rest is `.`, or `?` where the geologist suspects a fault.

**The ± figures** say how many metres a crew's belief may be from the truth. West believes that it's 120.1 m in, so it's really between 119.0 and 121.2 m. It believes that it's on the planned line, but may be up to 0.7 m north or south of it. Digging widens these bounds, and a survey narrows them. Watch the second figure, because passages that are 3 m wide miss if their centres are more than 3 m apart.

**The indented lines** give each crew's conditions. A metre of tunnel makes a load of rubble, and digging stops once the wagons and the siding are full. "It's safe for 2 weeks." covers only ground that's already open, and digging into weaker rock can shorten it. Water gathers only at the face that's dug downhill, where it slows the work and then stops it.

### Several weeks at once
Add a count of 1 to 99, as in `dig survey 3` or `d 3`, to repeat the orders for up to that many weeks. This is called a run, and you get each week's news and then one report. A run stops early if a crew can't carry out its order, or if every hire ends because the purse has run short. It also stops before any week but its first, to show you a report with one of these warnings:

- The geologist has a warning for a crew that's ordered to dig.
- Hammers are heard, and either crew is ordered to dig.
- A roof may fall that week, on a crew that isn't ordered to line.

### The fee
You're paid only if the passages meet. The contract is worth £10,000, and each week that you finish early adds £1,000. You lose £200 for each whole 0.1 m between the passages' centres, £3 for each metre by which the faces have passed each other, and all the rent that you paid.

However the work ends, a last chart shows from above where the passages really ran, with `>` for West's and `<` for East's.

## What's proved
The compiler proves these rules for every mountain, with any orders and any machines.

- **The bounds hold.** Each real face, and the rock that's really left, is within the ± figures that the report prints. A survey never widens its crew's figures.
- **Tunnel stays where it was dug.** Only digging adds to it, at the pace of its rock. A week's digging makes 16 to 60 m, unless a breakthrough, a burst or the far side of the mountain cuts it short. A steer changes only that crew's aim.
- **A breakthrough is real.** It's announced exactly when the real passages touch, and no crew digs on after that. No order is taken after a breakthrough or the deadline.
- **Legal orders are accepted.** A pair of orders takes time exactly when both are legal. Refusals, questions and mistakes change nothing.
- **No rubble vanishes.** Each load is outside or in the siding, which holds 30 at most. A crew that starts a week behind a fall or a flood digs and hauls nothing, but it can always line the fall or pump the flood.
- **Water runs downhill.** None stands at the uphill face. Until a breakthrough, the other keeps all that comes in, less what's pumped out.
- **You're warned in time.** A fault bursts only if neither crew has dug or probed any of it, and only after the geologist's warning. Apart from a burst, a roof falls only after "IT MAY FALL THIS WEEK", and never on a crew that's lining. No crew digs in a week whose report has hammers unless you were shown that report.
- **Hammers and side probes tell the truth.** A report has hammers exactly when the faces are within 120 m of each other or, once they've passed, when either is that near the passage beside it. It gives no false side, and never says that they've passed unless they have. Once the faces are level or past, a probe gives the true side of the other passage, and its distance to a tenth of a metre.
- **A report keeps secrets.** Apart from the hammers, it doesn't depend on how far off the line the crews really are, on their luck to come or on unknown rock. NOTES.md lists what isn't secret.
- **The purse is never overdrawn.** Each week takes exactly the rent of what's on hire, each report prints the true purse and rent, and the fee is docked exactly what left the purse.
- **Machines work only while they're hired and delivered.** None is delivered past a fall or a flood, and a hire or a return changes that machine alone.
- **A run is the same as its single weeks.** It leaves the same game and gives all the same news. It never outlasts its count or the game. Otherwise it stops short only for the reasons above, and never plays on past one.

The proofs are about calls that return. Overflow and indexes are checked as the game runs, wherever they aren't proved safe.

## What's only tested
- **What you type.** Reading a line is only tested, and so is handing a run the whole count that you typed.
- **Most of the words.** Printed text is proved only where a rule above says so. The wording of the news and the refusals, a run's week numbers and "Stopped" line, both charts, and the rest of the report and the ending are only tested.
- **Doubt.** Tests check how much doubt a survey removes, how fast digging widens the bounds, and that drills double the real error.
- **Rock.** Tests check how long each rock stands and how long it's been bare, the chance that its roof falls, how much it leaks, what gets lined, and that lining seals out water. They also check what a probe shows, that it reaches 250 m, and that an unknown fault does burst.
- **Hauling.** Tests check that the wagons take all that they can, and that the siding really is full when digging stops for it.
- **Other secrets.** Tests check that a week's work lets no secret into what the crews believe, and that the news and the other replies give none away.
- **Other amounts.** The deadline, the hammers' loudness and every part of the fee but the rent are only tested.
- **The balance.** A careful test player wins at least 38 of the first 40 mountains. It loses most of them if it skips surveying or timely lining, and at least 16 if it never probes. Hiring machines as it needs them earns it over £1,000 more a mountain.

## Reading the code
`stet prove` checks the proofs, and `stet test --scripts` runs the tests. NOTES.md has the rules that must always hold, and the finer ones that this page leaves out. Tests are filed by subject, either beside their module or in a file such as src/faults.tests. They share the games in src/samples.tests and the helpers in src/transcript.tests.

A function whose name begins with `spec_` is the twin of the one without it, as `spec_rent` is of `rent`. The plain one runs in the game. Its twin only says what the answer should be, and a claim proves that the two agree.

Specs and claims repeat bare numbers on purpose, such as 5760 for the minutes in a week of wading, or 90 for the doubt that a metre adds. If they shared the code's constants, one slip would change both sides and the proof would still pass. So keep the specs, and the slow models in the tests, apart from the code that they check.
