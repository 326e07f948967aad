# Meeting Under the Mountain

A game for the terminal. Two crews dig toward each other through 1,800 m of hidden rock, against a deadline. Every week spent surveying is a week not digging, but crews that don't survey will probably pass each other in the dark.

    stet build
    tmp/main                # a random mountain
    tmp/main --mountain 7   # the same mountain and luck every time

Each week, type an order for each crew, west first: `dig`, `probe`, `line`, `pump`, `survey` or `rest`. They can be shortened, as in `d s`, and a single order goes to both. When you hear hammers off to one side, turn toward them with a line such as `steer west 2 north`. `help` has the rest.

On mountain 7, `dig` and then `dig survey` give:

    West: Dug about 60 m.
    East: Surveyed. The face is on the line (±0.1). The doubt was ±0.1.

    == Week 3 of 35 ==
        W ===>..???????................???????.......??????.........<~ E
    West  120.1 m (±1.1) in, on the line (±0.7)
          In shale, 60 m a week. Wagons take 69 loads, siding has 0 of 30.
          Roof: 120 m is weak and unlined. It's safe for 2 weeks.
    East  40.0 m (±0.1) in, on the line (±0.1)
          In limestone, 40 m a week. Wagons take 65 loads, siding has 0 of 30.
          Water: 0 barrels at the face, 40 a week coming in. Slows at 100.
    Left to dig: 1639.9 m (±1.1).
    Purse: £2,000. Rent: £0 a week.
    Orders for west and east?

The figure in "It's safe for 2 weeks." covers only ground that's already open, and digging into weaker rock can shorten it.

Add a count of 1 to 99, as in `dig survey 3` or `d 3`, to repeat the orders for up to that many weeks. You get each week's news and then one report. The run stops early if a crew can't carry out its order, or if every hire ends. It also stops before any week but its first, to show you a report in which:

- the geologist has a warning for a crew that's ordered to dig
- hammers are heard, and either crew is ordered to dig
- a roof may fall that week, on a crew that isn't ordered to line

Each crew can also hire drills for hard rock, an engine for a long haul and pumps for a wet face, as in `hire west drills` and `return west drills`. A machine takes at least a week to arrive, and its rent comes from a purse of £2,000 and off your fee.

When the game ends, a chart shows where the passages really ran.

## What's proved
These hold with any machines. Two gaps apply to them all:

- Reading what you type, including a count, is only tested.
- The proofs cover what happens in a week, but not the words that tell you of it, such as "Dug about 60 m." or the news of a roof fall. Nor do they cover a refusal's words, or the report's lines on rock, wagons, roof, water, aim and machines. Printed text is proved only where a rule below says so. Each kind of news has a test of its exact words.

Any other gap is named at the end of its rule.

- **Orders.** A pair of orders with no count takes a week exactly when both are legal. Refused orders, questions and mistakes change nothing. A crew behind a fall can always line, and a flooded one can always pump. Each reason for refusing an order advises only orders that are legal.
- **Runs.** A run begins exactly when its orders are legal, and otherwise changes nothing. It leaves the game and the purse exactly as its weeks would one at a time, and its reply gives all their news, in order. It plays no more weeks than its count, and none after the game has ended or every hire has. It stops short only for one of those two, a refusal, or one of the warnings listed above, and it plays no later week under such a warning, even a false alarm. It's only tested that the run is given the whole count that you typed. So are the week numbers and the "Stopped" line.
- **Digging.** No order moves tunnel that's already dug, and only digging adds to it. A week's digging makes 16 to 60 m, unless a breakthrough, a burst or the far side of the mountain cuts it short. Each metre takes the time that its rock's pace gives. A crew digs all week, or two thirds of it if it's wading, unless it's cut short in those ways or stops for a full siding. That the siding really is full then is only tested.
- **The purse.** It starts at £2,000, is never overdrawn, and can pay for the coming week while the game goes on. Each week takes exactly the rent of every hired machine, and nothing else takes anything. Each report prints the true purse and rent, and the fee is docked exactly what left the purse.
- **Hiring.** A hire is accepted exactly when the crew lacks that machine and the purse can pay a week's whole rent with it. A return is accepted exactly when the machine is on its way, or is delivered and the rails are clear. Either changes that one machine alone, and a refusal changes nothing. A crew's machines are delivered exactly when its week ends with its rails clear and the passages still apart. Every hire ends exactly when the game goes on and the purse can't pay for another week.
- **Machines.** A machine works in a week exactly when it's on hire and delivered as that week begins. Drills then give their pace in each rock, and double what each metre adds to the doubt about direction. An engine doubles what the wagons can take, and pumps lift 120 more barrels. It's only tested that drills double the real error too, and that a game with no hires plays and pays as it did before there were machines.
- **Surveys and steering.** A survey's bounds lie inside the earlier ones, and are narrower unless those were exact. The ± figure that's printed never grows with a survey. A steer changes only that crew's aim, and each metre dug moves its believed position up to 5 cm toward the aim. No order changes an aim, and only digging and surveying change a believed position or its bounds. How much doubt a survey removes, and how fast digging adds it, are only tested.
- **Bounds.** Each real face is within the bounds that its report prints, both along and across the line. The rock that's really left is within the printed bounds of "Left to dig".
- **Breakthrough.** No crew begins another metre once the real passages touch. The breakthrough is announced exactly when they do, and no order is taken after that or after the deadline. Both passages really reach the place where they're found to join, and the distance between their centres there is the true one. The fee's other amounts, and printing the rest of the ending, are only tested.
- **Rubble.** A crew that starts a week behind a roof fall or a flood digs nothing and hauls nothing. Only a roof fall or a burst leaves a fall to clear, and that always takes three weeks of lining. Every metre's rubble is either outside or in the siding, which holds 30 loads at most. No week hauls more than the wagons can take. That they take all they can is only tested.
- **Water.** None stands at the face that's dug uphill from the low portal. Each metre dug leaks as its rock does. Until a breakthrough, the downhill face keeps all that leaks or bursts in, less what's pumped out. Each rock's rate, and that lining seals it, are only tested.
- **Faults.** A fault bursts only if neither crew has dug or probed any metre of it. West works first, so its work counts for East in the same week. Rock that's been probed stays probed. It's only tested that a probe covers the 250 m ahead, and that an unknown fault does burst.
- **Warnings.** Every week opens with a report, apart from a run's later weeks, and no fault bursts and no roof falls in those. A report prints the geologist's warning exactly when there's unknown suspect rock in the 60 m ahead of that crew. No fault bursts on a crew without that warning. A report says "IT MAY FALL THIS WEEK" of a crew exactly when its roof is still up and some of its weak rock has been bare for as long as it's sure to stand. Apart from a burst, no roof falls without that warning, or on a crew that's lining. How long each rock stands, and counting the weeks that it's been bare, are only tested.
- **Hammers.** A report prints hammers exactly when the faces are within 120 m of each other, or once they've passed, when either is within 120 m of the passage beside it. It then says that the crews have passed exactly when they have, and names a side exactly when the other passage is well off to it. That side is the true one for each crew. No crew digs in a week whose report has hammers unless that report was printed. The loudness is only tested.
- **Side probes.** A probe finds the other passage exactly when the faces are level or past. Its line of news prints the true side and the distance between the centres, cut to a tenth of a metre.
- **Secrets.** Apart from the hammers, a report is made only from what the crews already know or believe. It doesn't depend on how far off the line they really are, on their luck to come or on unknown rock. NOTES.md lists what isn't secret. It's only tested that a week's work lets no secret into what the crews believe, and that the news and the other replies give none away.

The rock that a probe shows, the charts' drawing, the chance that an overdue roof falls and what gets lined are only tested. So is the balance: a careful test player wins at least 38 of the first 40 mountains. One that skips surveying or timely lining loses most of them, and one that never probes loses at least 16. One that hires machines as it needs them earns over £1,000 more a mountain.

The proofs are about calls that return. Overflow and indexes are checked at run time wherever they aren't proved safe.

## Reading the code
A function whose name begins with `spec_` is the twin of the one without it, as `spec_rent` is of `rent`. The plain one runs in the game. Its twin only says what the answer should be, and a claim proves that the two agree.

Specs and claims repeat bare numbers on purpose, such as 5760 for the minutes in a week of wading, or 90 for the doubt that a metre adds. If they shared the code's constants, one slip would change both sides and the proof would still pass. So keep the specs, and the slow models in the tests, apart from the code that they check.
