# Notes

## Open questions
- Can the crews also miss in height? The spec doesn't say. Here they always hold the planned gradient, and err only in plan: north or south of the line, and in how far they've come.
- Is there one order a week, or one for each crew? Here each crew gets its own.
- Does passing lose the game? Here it doesn't. The crews can still turn and break in from the side, for a smaller fee.

## Rules that must always hold
1. A survey never moves tunnel that I've already dug, and never leaves me knowing less.
2. Each face really is within the error bounds that my report states.
3. I break through when the real passages touch, and only then.
4. A crew stops digging whenever its rubble can't be hauled out, and no rubble vanishes.
5. Water gathers only at a face that lies below its portal.
6. I'm never told that the crews have passed unless they have.
