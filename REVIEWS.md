# Reviews

## 2027-01-08, after runs of several weeks (6c6275f)
No bug found.

### What I tried
- 6,000 games through the built program, by careful, careless and random players, with hires and steering. A separate model checked each week's news, refusals, wagons, water, warnings, bounds, hammers, side probes, purse and fee against the true rock and passages. The games had 1,918 meetings face to face, 327 from the side, and over 1,000 each of bursts, falls, floods and empty purses.
- The same games typed as runs: 38,222 runs, of which 13,829 stopped early. Each printed exactly its single weeks' news, the right "Stopped" line and the same report or ending.
- The ticket's seven cases and README's sample.
- Odd counts (leading zeros, signs, past 64 bits, 100 MB long), odd steers (`nan`, `inf`, `-0`, just over 100 m), tabs, CRLF, invalid UTF-8, a last line with no newline, and the game piped into itself. None took over a second.
- Bad options, unreadable input, a full disk and a closed pipe. The exit codes are those in NOTES.md.

### For the owner to decide
These follow NOTES.md, so they aren't bugs, but they can hurt a player. Commas separate the lines typed.

1. **A run digs on past the hammers, which can lose a game.** On mountain 299, type `d 4, d l, d pr, pr d, l d, d 3, l, d, s d, d, pr d, l, d s, d 7, pr d, s, d l, d`. There are 146 m left in week 30 of 34. `d 9` then digs until OUT OF TIME, and never prints the hammers or "THE CREWS HAVE PASSED". Typed singly, weeks 31 and 32 both give the side, and a player who steers by it breaks through in week 32 for £8,800. I took 113 games that test/play.py's careful player wins by digging and steering alone from the week before the first hammers. With `d 9` from that week, the crews passed each other in 6. Should a run stop at the hammers?
2. **A roof can fall in a run with no word about it beforehand.** On mountain 4, `d r 9` as the first line has West's roof fall in week 5, which takes three weeks to clear. No "Roof:" line was ever printed, since the weak ground was opened in the same run. Should a run stop at "IT MAY FALL THIS WEEK"?
3. **A run stops at the geologist's warning, which the ticket doesn't ask for.** On mountain 78, `d 6` ends with "Stopped after 4 of 6 weeks.", and only the report shows why. A second `d 6` plays one week, and so it goes on while the warning stands. This keeps rule 8. Is it wanted?

Crews that pass out of earshot aren't told so. I saw that only when they were steered far off the line on purpose.

## 2027-01-08, a second look (b582404)
No bug found.

### What I tried
- 8,000 games through the built program, by careful, careless, hiring and wildly steering players. I checked every report's chart against the news and the probes, each probe's 250 m, the extent of the passages in the last chart, the sum of the fee, and every "It's safe for N weeks".
- The same games on older builds. All printed what they did before runs (b9f9bc5). The 6,000 with no hires also printed what they did before machines (414fa58), apart from the lines on the purse and hiring.
- 30,656 lines of one to three words with no count, many of them odd, against the build before runs. Only `help` and `?` are answered differently.
- The balance, well past the 40 mountains that the tests use. A careful player won 1,961 of 2,000, and one that never probes won 1,213 of 2,000. The careful player loses 53 of the first 3,000 mountains, and each of those can be won with other surveys, steers or drills.
- A real terminal: Ctrl-D on an empty line and in mid-line, Ctrl-C, stopping and resuming, the resize signal, an arrow key, backspace, and lines pasted past the end of the game.

### For the owner to decide
1. **A roof can fall within "It's safe for 3 weeks."** On mountain 37, type `d, d, pr d, d pr, l d`. East's report for week 6 says "Roof: 45 m is weak and unlined. It's safe for 3 weeks." Then `r d 3` prints "East: THE ROOF HAS FALLEN" in week 8, the third of them. The figure covers only the ground that's already open, and East digs into a probed fault in week 6, which stands for just 2 weeks. Single weeks correct the figure, but a run leaves those reports out, as NOTES.md allows. So unlike question 2 above, this catches a player who minds the roof, as `help` says to, and picks the count from the report. Trying that run at each such report in a careful player's first 25 weeks, the roof fell in 138 of 5,209 tries, on 135 of 2,000 mountains. Should a run stop at "IT MAY FALL THIS WEEK", or the report say that new digging can shorten the time?
