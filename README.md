# Meeting Under the Mountain

A game for the terminal. Two crews dig toward each other through 1,800 m of hidden rock, against a deadline. Every week spent surveying is a week not digging, but crews that don't survey will probably pass each other in the dark.

    stet build
    tmp/main                # a random mountain
    tmp/main --mountain 7   # the same mountain and luck every time

Each week, type an order for each crew, west first: `dig`, `probe`, `line`, `pump`, `survey` or `rest`. They can be shortened, as in `d s`, and a single order goes to both. When you hear hammers off to one side, turn toward them with a line such as `steer west 2 north`. `help` has the rest.

On mountain 7, `dig` and then `dig survey` give:

    West: Dug about 60 m.
    East: Surveyed. The face is on the line (±0.1). The doubt was ±0.1.

    == Week 3 of 35 ==
        W ===>..???????................???????.......??????.........<~ E
    West  120.1 m (±1.1) in, on the line (±0.7)
          In shale, 60 m a week. Wagons take 69 loads, siding has 0 of 30.
          Roof: 120 m is weak and unlined. It's safe for 2 weeks.
    East  40.0 m (±0.1) in, on the line (±0.1)
          In limestone, 40 m a week. Wagons take 65 loads, siding has 0 of 30.
          Water: 0 barrels at the face, 40 a week coming in. Slows at 100.
    Left to dig: 1639.9 m (±1.1).
    Purse: £2,000. Rent: £0 a week.
    Orders for west and east?

Add a count of 1 to 99, as in `dig survey 3` or `d 3`, to repeat the orders for up to that many weeks. You get each week's news and then one report. The run stops early if a crew can't carry out its order, if every hire ends, or if the geologist has a warning for a crew that's about to dig again. It doesn't stop for a weak roof or for hammers.

Each crew can also hire drills for hard rock, an engine for a long haul and pumps for a wet face, as in `hire west drills` and `return west drills`. A machine takes at least a week to arrive, and its rent comes from a purse of £2,000 and off your fee.

When the game ends, a chart shows where the passages really ran.

## What's proved
These hold with any machines. Where a proof stops short, its line ends by saying so.

- **Orders.** A pair of orders with no count takes a week exactly when both are legal, and otherwise changes nothing. Nor does a question or a mistake. A crew behind a fall can always line, and a flooded one can always pump. Any order that a refusal advises is legal. Reading the typed words is only tested.
- **Runs.** A run begins exactly when its orders are legal, and otherwise changes nothing. It leaves the game and the purse exactly as its weeks would one at a time, and its reply gives all their news, in order. It plays no more weeks than its count, and none after the game has ended or every hire has. It stops short only for one of those two, a refusal, or the geologist's warning to a crew that's ordered to dig. Reading the count, the week numbers, the refusal and "Stopped" lines, and that a false alarm stops a run too, are only tested.
- **Digging.** No order moves tunnel that's already dug, and only digging adds to it. A week's digging makes 16 to 60 m, unless a breakthrough, a burst or the far side of the mountain cuts it short. Each metre takes the time that its rock's pace gives, and a crew uses its whole week, or two thirds if it's wading, unless one of those stops it or it reports a full siding. That the siding really is full then is only tested.
- **The purse.** It starts at £2,000, is never overdrawn, and can pay for the coming week while the game goes on. Each week takes exactly the rent of every hired machine, and no other line takes anything. Each report gives the true purse and rent, and the fee is docked exactly what left the purse. Printing the ending's account is only tested.
- **Hiring.** A hire is accepted exactly when the crew lacks that machine and the purse can pay the whole rent with it. A return is accepted exactly when the machine is on its way, or is delivered and the rails are clear. Either changes that one machine alone, and a refusal changes nothing. A crew's machines are delivered exactly when its turn ends with its rails clear and the passages still apart. Every hire ends exactly when the game goes on and the purse can't pay for another week. Which refusal is given, and what the news and the report say of the machines, are only tested, against a slow ledger.
- **Machines.** A machine works in a week exactly when it's on hire and delivered as that week begins. Drills then give their pace in each rock, and double what each metre adds to the doubt about direction. An engine doubles what the wagons can take, and pumps lift 120 more barrels. That drills double the real error too, and the pace and loads that are printed, are only tested. So is that a game with no hires plays and pays as it did before there were machines.
- **Surveys and steering.** A survey's bounds lie inside the earlier ones, and are narrower unless those were exact. Once they're rounded, the ± figure never grows. A steer sets that crew's aim alone, and each metre dug moves its believed position up to 5 cm toward the aim. No order changes an aim, and only digging and surveying change a believed position or its bounds. How much doubt a survey removes, how fast digging adds it, and the aim that's printed are only tested.
- **Bounds.** Each real face is within the bounds that its report prints, both along and across the line. The rock that's really left is within the bounds of "Left to dig".
- **Breakthrough.** No crew begins another metre once the real passages touch. A reply announces the breakthrough exactly when they do, every reply is printed, and no order is taken after that or after the deadline. Both passages really reach the joint that's found, and its step is the true one. Printing those, the fee and the rest of the ending are only tested.
- **Rubble.** A crew that starts a week behind a roof fall or a flood digs nothing and hauls nothing. A fall begins exactly when the news tells of one or of a burst, and ends only with three weeks of lining. Every metre's rubble is either outside or among the 30 loads at most in the siding, and no week hauls more than the wagons can take. That they take all they can is only tested.
- **Water.** None stands at the face that's dug uphill from the low portal. Each metre dug leaks as its rock does, and until a breakthrough the other face keeps all that leaks or bursts in, less what the pumps lift. Each rock's rate, and that lining seals it, are only tested.
- **Faults.** A fault bursts only if neither crew has dug or probed any metre of it, counting West's work that week for East, and rock that's been probed stays probed. How far a probe reaches, and that an unknown fault does burst, are only tested.
- **Warnings.** Every week opens with a report, apart from a run's later weeks, and no fault bursts in those. A report warns a crew exactly when there's unknown suspect rock in the 60 m ahead of it. No fault bursts on a crew without that warning. The warning of a roof fall is only tested, and a run may leave it out.
- **Hammers.** A report gives hammers exactly when the faces are within 120 m of each other, or once they've passed, when either is within 120 m of the passage beside it. It then says that the crews have passed exactly when they have, and names a side exactly when the other passage is well off to it. That side is the true one for each crew. The loudness is only tested, as is what the ending says about passing.
- **Side probes.** A probe finds the other passage exactly when the faces are level or past, and its line of news gives the true side and distance, cut to a tenth of a metre.
- **Secrets.** Two games get the same report if they differ only in their real offsets, their luck and their unknown rock, so long as the hammers sound the same. NOTES.md lists what isn't secret. That the week's news and the other replies keep these secrets is only tested, against twin games.

The rock that a probe shows, the charts' drawing, when a roof falls and what gets lined are only tested. So is the balance: a careful test player wins at least 38 of the first 40 mountains. One that skips surveying or timely lining loses most of them, and one that never probes loses at least 16. One that hires machines as it needs them earns over £1,000 more a mountain.

The proofs are about calls that return. Overflow and indexes are checked at run time wherever they aren't proved safe.
