# Notes

## Open questions
None.

## Rules that must always hold
1. A job only goes to a machine whose last inspection says it can meet the tolerance.
2. No machine makes its own replacement parts.
3. A part inherits its maker's error. Only hand finishing makes it better than its parents, and hand finishing never makes it worse.
4. A part's record of the machine and the installed parts that made it is never changed or lost.
5. A machine never gets truer unless it's given a new part.
6. I'm paid for every piece that's within tolerance, and never for scrap.
7. However far my shop has drifted, I can bring it back.
8. `q` never loses any of my play without asking me first.
9. Asking to quit and then staying changes nothing in my shop.
10. A fee is paid once, and exactly when 36 pieces made for that commission, twelve of each, are within its tolerance by its deadline, unless I gave it up.
11. Every good clock part counts toward exactly one clock, finished or still to come.
12. A delivered clock's record is never changed or lost.
13. A machine that's short of its twelve never starts a replacement that a machine with its twelve can cut.
14. Until a machine has its twelve, and whenever no commission is open, a replacement's maker is chosen by the readings alone.
15. One signal never loses my play, so long as the disk can take the save.
16. No outlay is paid unless I've said yes to that commission, and saying no changes nothing in my shop.
17. The news never shows part of a line as if it were the whole.

## Other rules
- Screws, bearings and clock parts each get a permanent record. Other goods, such as hinges, are only counted.
- A free machine fits a finished part first, then has any inspection that's due, then cuts a replacement, then a piece for the commission, and only then makes goods. Nothing interrupts a job, and a job keeps the tolerance that it started with.
- Fitting a part voids the last inspection, so the machine is inspected before its next job.
- A replacement waits for one of the other two machines whose last inspection meets its "Cut within". One that has its twelve for the open commission comes first, even if it's busy, its goods are stopped or it reads worse. Otherwise, or if both have their twelve, it's the one with the better reading. Ties go to the lathe, and then the drill.
- That choice is made afresh until the cutting starts, and the Floor's "waits for" names it. So it changes in the hour that a twelfth piece is set aside, and as soon as the commission ends.
- Replacements cost only time. A finished one is always fitted, even if it's worse than the old one or unseen wear put it over its tolerance, since that's how a shop drifts.
- Each place has at most one replacement on its way. The bench takes parts in the order that they were cut, and a change to the hand passes applies to those already there.
- A part's nth pass takes 2n hours. Finishing stops early at the abrasive's limit.
- A machine wears only while it cuts, and faster the looser it is. Now and then a part takes a knock of 5 to 25 µm, which oil doesn't soften.
- A piece has the error that its machine has as the job ends. An error equal to the tolerance passes.
- Errors run from 1 to 2,000 µm, where a machine is as loose as it can get.
- Clock parts beyond the twelve that a clock needs count toward later clocks. The game has no end.
- A commission needs a first clock, its outlay and no other commission open. The Clocks page gives the first of those that's missing, in the order clock, open commission, money. The outlay is never returned, and the days run from the hour that it's taken.
- Enter on a commission that may be taken asks first, naming the clock and its outlay, and the shop waits. Only `y` takes it. `n` or Escape goes back, `q` does what it does on a notice, and other keys do nothing. A commission that can't be taken asks nothing.
- A machine that's short of its twelve cuts a piece for the commission if its last inspection meets that tolerance, even with its orders stopped. The job takes the usual 14 hours. A good piece earns the usual $180, counts as Sold and is set aside, and any other is scrap, even within 24 µm.
- Only a job that was started for a commission counts toward it, and not one that was started for an earlier one of the same kind. Pieces that are set aside or delivered don't count toward ordinary clocks.
- The fee is paid in the hour that the 36th piece is finished, up to and including the deadline's hour. Otherwise the commission lapses in that hour, before new jobs start. Giving it up is a lapse too. A delivery and a lapse make the news.
- After a lapse its pieces count toward ordinary clocks. A job that's still under way keeps its tolerance, and its piece, if good, goes the same way.
- `x` works on every page. It asks before it gives up a commission, and the shop waits. `y` gives it up, `n` or Escape keeps it, and `q` does what it does on a notice.
- The Clocks page lists the clocks that were delivered on commission, newest first, and not ordinary ones. The Ledger names such a clock by its kind and the hour of its delivery.
- The foreman says to press `r` for a machine that's short of its twelve, reads over the commission's tolerance and has no replacement coming, as urgently as for one that can't make hinges.
- He mentions a stopped good only if no commission is open and it's the best-paid one that its machine could make, and after his more pressing advice.
- While a regulator or a chronometer is open, and he has nothing else to say, he asks for any "Inspect every" that's over 12 hours to be lowered to 12. After that he asks for a machine's goods to be stopped, if any of its own is on order, whatever it reads. Each time he names the first such machine of lathe, drill and grinder, even if it has its twelve.
- He doesn't warn when a machine with its twelve will cut a worse part. "Cut within" prevents that.
- With no commission open, he never asks for a "Replace at wear" under 3 µm. Nor does he ask for that or "Inspect every" to go back up after a commission.
- Scrap with no other news in between is one line, from whichever machines, with the count and the latest piece. The shop remembers 200 items of news, so that's the most that it counts.
- A line of news that doesn't fit ends in "…" in the last column. One that fits exactly is shown whole.
- Money is shown in full where the header has room for it beside the word "paused", whether or not the game is paused. Otherwise it's in millions, rounded down to one decimal, as "$33.8M". So are Sold and Scrap from 1,000,000 up. Only what's shown is rounded. Under 80 columns that can show a small sum in millions, though one under $1,000 stays in full.
- The header shortens the pages' names before it shortens the money.
- At 80 columns the whole header shows up to day 9999999 and $9999.9M.
- A shop is saved only if the player names a folder for it. No time passes while it's closed.
- A run that's refused for having no terminal writes no save, new or old, though it may leave an empty folder.
- A damaged save is refused and left alone, and so is a shop that another run has open. If a save fails, the screen says "Not saved" until one works, and the game goes on.
- In a game with a folder, `q` saves and leaves, on any page or notice. If that save fails, it asks, and gives the reason and the day and hour of the last good save, or says that there's been none. A shop that was just opened counts as saved at the hour that it opened at.
- The shop waits while that question is open, and an autosave that works closes it. `n` or Escape goes back to the page, and not to a notice that was over it. `y` tries once more, and exits with 0 if it saved, or else with the reason and 1.
- Ctrl-C, a signal and a closed terminal try one last save, and never ask. A signal here is SIGTERM, SIGHUP, SIGINT or SIGQUIT. Its save doesn't wait for the terminal to take output, and the game then ends by that signal, within 12 seconds.
- Ctrl-Z makes an autosave before it suspends the game.
- In a game with no folder, `q` asks once the shop's first hour has passed. Orders that are given before then aren't play.
- A game keeps to the folder that it opened, even if that's renamed. If it's removed, that game can't be saved again. The folder may be a link, but the save in it may not.
- A shop that an earlier build saved still opens, as it was.
