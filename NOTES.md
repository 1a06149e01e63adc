# Notes

## Open questions
None.

## Rules that must always hold
1. A job only goes to a machine whose last inspection says it can meet the tolerance.
2. No machine makes its own replacement parts.
3. A part inherits its maker's error. Only hand finishing makes it better than its parents, and hand finishing never makes it worse.
4. A part's record of the machine and the installed parts that made it is never changed or lost, and nor is a delivered clock's record.
5. A machine never gets truer unless it's given a new part.
6. I'm paid for every piece that's within tolerance, and never for scrap.
7. However far my shop has drifted, I can bring it back.
8. A replacement waits for one of the other two machines whose last inspection meets its "Cut within". One that has its twelve for the open commission comes first, even if it's busy, its goods are stopped or it reads worse. If neither has its twelve, or both do, the better reading alone decides. Ties go to the lathe, and then the drill. That choice is made afresh until the cutting starts, and the Floor's "waits for" names it.
9. A fee is paid once, in the hour that the last of 36 pieces made for that commission, twelve of each, is finished within its tolerance. That may be the deadline's hour, but no later, and not after I've given it up.
10. Every good clock part counts toward exactly one clock, finished or still to come.
11. No outlay is paid unless I've said yes to that commission, and `q` never loses any of my play without asking me first. Saying no to either changes nothing in my shop.
12. One signal never loses my play, so long as the disk can take the save.
13. The news never shows part of a line as if it were the whole. A line that doesn't fit ends in "…" in the last column, and one that fits exactly is shown whole.

## Other rules

### Machines and parts
- Screws, bearings and clock parts each get a permanent record. Other goods, such as hinges, are only counted.
- A free machine fits a finished part first, then has any inspection that's due, then cuts a replacement, then a piece for the commission, and only then makes goods.
- Fitting a part voids the last inspection, so the machine is inspected before its next job.
- Replacements cost only time. A finished one is always fitted, even if it's worse than the old one or unseen wear put it over its tolerance, since that's how a shop drifts.
- Each place has at most one replacement on its way. The bench takes parts in the order that they were cut, and a change to the hand passes applies to those already there.
- A part's nth pass takes 2n hours. Finishing stops early at the abrasive's limit.
- A machine wears only while it cuts, and faster the looser it is. Now and then a part takes a knock of 5 to 25 µm, which oil doesn't soften.
- A piece has the error that its machine has as the job ends. An error equal to the tolerance passes.
- Errors run from 1 to 2,000 µm, where a machine is as loose as it can get.

### Commissions
- A commission needs a first clock, no other commission open, and its outlay. The Clocks page gives the first of those that's missing, and Enter then asks nothing. The outlay is never returned, and the days run from the hour that it's taken.
- A machine that's short of its twelve cuts a piece for the commission if its last inspection meets that tolerance, even with its orders stopped. The job takes the usual 14 hours. A good piece earns the usual $180, counts as Sold and is set aside, and any other is scrap, even within 24 µm.
- A commission that's unfinished in its deadline's hour lapses before new jobs start. Giving it up is a lapse too. A job that's still under way keeps its tolerance, and its piece, if good, counts toward ordinary clocks and never toward a later commission.
- The Clocks page lists delivered clocks newest first. The Ledger names such a clock by its kind and the hour of its delivery.

### The foreman
- He says to press `r` for a machine that's short of its twelve, reads over the commission's tolerance and has no replacement coming, as urgently as for one that can't make hinges.
- He mentions a stopped good only if no commission is open and it's the best-paid one that its machine could make, and after his more pressing advice.
- While a regulator or a chronometer is open, and he has nothing else to say, he asks for any "Inspect every" that's over 12 hours to be lowered to 12. After that he asks for a machine's goods to be stopped, if any of its own is on order, whatever it reads. Each time he names the first such machine of lathe, drill and grinder, even if it has its twelve.
- With no commission open, he never asks for a "Replace at wear" under 3 µm. Nor does he ask for that or "Inspect every" to go back up after a commission.

### The screen
- A delivery and a lapse make the news. Scrap with no other news in between is one line, from whichever machines, with the count and the latest piece. The shop remembers 200 items of news, so that's the most that it counts.
- The header shortens the pages' names first, and then the money, to leave room for the word "paused" whether or not the game is paused. At 80 columns all of it shows up to day 9999999 and $9999.9M.
- Shortened money is in millions, rounded down to one decimal, as "$33.8M". So are Sold and Scrap from 1,000,000 up. Only what's shown is rounded. Under 80 columns that can show a small sum in millions, though one under $1,000 stays in full.

### Questions, quitting and saving
- The game asks three questions: whether to take a commission, naming the clock and its outlay, whether to give one up, and whether to quit. Only `y` says yes. `n` or Escape goes back to the page, and not to a notice that was over it. At the first two, `q` does what it does on any page or notice. Other keys do nothing.
- With no folder, `q` asks once the shop's first hour has passed, since orders that are given before then aren't play. With a folder, it only asks if its save fails. It then gives the reason and the day and hour of the last good save, or says that there's been none, and a shop that was just opened counts as saved at that hour. An autosave that works closes the question. `y` tries once more, and exits with 0 if it saved, or else with the reason and 1.
- Ctrl-C, a signal and a closed terminal try one last save, and never ask. A signal here is SIGTERM, SIGHUP, SIGINT or SIGQUIT, and the game ends by that signal within 12 seconds.
- Ctrl-Z makes an autosave before it suspends the game.
- If a save fails, the screen says "Not saved" until one works, and the game goes on.
- A damaged save is refused and left alone, and so is a shop that another run has open. A run that's refused for having no terminal may leave an empty folder.
- A game keeps to the folder that it opened, even if that's renamed. If it's removed, that game can't be saved again. The folder may be a link, but the save in it may not.
