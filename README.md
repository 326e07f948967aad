# Meeting Under the Mountain

A game for the terminal. Two crews dig toward each other through 1,800 m of hidden rock, against a deadline. Every week spent surveying is a week not digging, but crews that don't survey will probably pass each other in the dark.

    stet build
    tmp/main                # a random mountain
    tmp/main --mountain 7   # the same mountain and luck every time

Each week, type an order for each crew, west first: `dig`, `probe`, `line`, `pump`, `survey` or `rest`. They can be shortened, as in `d s`, and a single order goes to both. When you hear hammers off to one side, turn toward them with a line such as `steer west 2 north`. `help` has the rest.

On mountain 7, `dig` and then `dig survey` give:

    West: Dug about 60 m.
    East: Surveyed. The face is on the line (±0.1). The doubt was ±0.1.

    == Week 3 of 35 ==
        W ===>..???????................???????.......??????.........<~ E
    West  120.1 m (±1.1) in, on the line (±0.7)
          In shale, 60 m a week. Wagons take 69 loads, siding has 0 of 30.
          Roof: 120 m is weak and unlined. It's safe for 2 weeks.
    East  40.0 m (±0.1) in, on the line (±0.1)
          In limestone, 40 m a week. Wagons take 65 loads, siding has 0 of 30.
          Water: 0 barrels at the face, 40 a week coming in. Slows at 100.
    Left to dig: 1639.9 m (±1.1).
    Orders for west and east?

When the game ends, a chart shows where the passages really ran.

## What's proved
- No order moves tunnel that's already dug, and only digging adds to it.
- A survey's bounds lie inside the earlier ones, and are narrower unless those were exact.
- Each face is within its error bounds, both along and across the line, even after they're rounded to a tenth of a metre. Printing them, and adding them up for "Left to dig", is only tested.
- The outcome is a breakthrough exactly when the real passages touch. Stopping at the first touch and announcing it are only tested.
- A crew that starts a week behind a roof fall or a flood digs nothing and hauls nothing. Every metre's rubble is either outside or among the 30 loads at most in the siding, and no week hauls more than the wagons can take. How much they can take is only tested.
- No water stands at the face that's dug uphill from the low portal. That it gathers at the other is only tested.
- A fault bursts only if neither crew has dug or probed any metre of it, counting West's work that week for East, and rock that's been probed stays probed. How far a probe reaches, and that an unknown fault does burst, are only tested.
- Hammers that are heard say that the crews have passed exactly when they have.

The pace of each rock, what a probe shows, the geologist's warnings, roof falls, lining, pumping and steering are only tested. So is the balance: a careful test player wins at least 38 of 40 mountains, and one that skips surveying, probing or timely lining loses most. Overflow and indexes are checked at run time wherever they aren't proved safe.
