# Reviews

## 2027-01-08, after runs of several weeks (6c6275f)
No bug found.

### What I tried
- 6,000 games through the built program, by careful, careless and random players, with hires and steering. A separate model checked each week's news, refusals, wagons, water, warnings, bounds, hammers, side probes, purse and fee against the true rock and passages. The games had 1,918 meetings face to face, 327 from the side, and over 1,000 each of bursts, falls, floods and empty purses.
- The same games typed as runs: 38,222 runs, of which 13,829 stopped early. Each printed exactly its single weeks' news, the right "Stopped" line and the same report or ending.
- The ticket's seven cases and README's sample.
- Odd counts (leading zeros, signs, past 64 bits, 100 MB long), odd steers (`nan`, `inf`, `-0`, just over 100 m), tabs, CRLF, invalid UTF-8, a last line with no newline, and the game piped into itself. None took over a second.
- Bad options, unreadable input, a full disk and a closed pipe. The exit codes are those in NOTES.md.

### For the owner to decide
These follow NOTES.md, so they aren't bugs, but they can hurt a player. Commas separate the lines typed.

1. **A run digs on past the hammers, which can lose a game.** On mountain 299, type `d 4, d l, d pr, pr d, l d, d 3, l, d, s d, d, pr d, l, d s, d 7, pr d, s, d l, d`. There are 146 m left in week 30 of 34. `d 9` then digs until OUT OF TIME, and never prints the hammers or "THE CREWS HAVE PASSED". Typed singly, weeks 31 and 32 both give the side, and a player who steers by it breaks through in week 32 for £8,800. I took 113 games that test/play.py's careful player wins by digging and steering alone from the week before the first hammers. With `d 9` from that week, the crews passed each other in 6. Should a run stop at the hammers?
2. **A roof can fall in a run with no word about it beforehand.** On mountain 4, `d r 9` as the first line has West's roof fall in week 5, which takes three weeks to clear. No "Roof:" line was ever printed, since the weak ground was opened in the same run. Should a run stop at "IT MAY FALL THIS WEEK"?
3. **A run stops at the geologist's warning, which the ticket doesn't ask for.** On mountain 78, `d 6` ends with "Stopped after 4 of 6 weeks.", and only the report shows why. A second `d 6` plays one week, and so it goes on while the warning stands. This keeps rule 8. Is it wanted?

Crews that pass out of earshot aren't told so. I saw that only when they were steered far off the line on purpose.
