# Notes

## Open questions
- **With no folder, do orders given before the shop's first hour count as play?** They don't, so `q` still leaves at once at day 1 00:00, even if orders were set while paused.
- **Should a screen that's under 80 columns show small sums in millions?** It does, by the header's rule below, so $31,565 can show as "$0.0M". Only a sum under $1,000 stays in full, since it would get no shorter.

## Rules that must always hold
1. A job only goes to a machine whose last inspection says it can meet the tolerance.
2. No machine makes its own replacement parts.
3. A part inherits its maker's error. Only hand finishing makes it better than its parents, and hand finishing never makes it worse.
4. A part's record of the machine and the installed parts that made it is never changed or lost.
5. A machine never gets truer unless it's given a new part.
6. I'm paid for every piece that's within tolerance, and never for scrap.
7. However far my shop has drifted, I can bring it back.
8. `q` never loses any of my play without asking me first.
9. Asking to quit and then staying changes nothing in my shop.

## Other rules
- Screws, bearings and clock parts each get a permanent record. Other goods, such as hinges, are only counted.
- A free machine fits a finished part first, then has any inspection that's due, then cuts a replacement, and only then makes goods. Nothing interrupts a job, and a job keeps the tolerance that it started with.
- Fitting a part voids the last inspection, so the machine is inspected before its next job.
- A replacement waits for whichever other machine has the better reading. Ties go to the lathe, and then the drill.
- Replacements cost only time. A finished one is always fitted, even if it's worse than the old one or unseen wear put it over its tolerance, since that's how a shop drifts.
- Each place has at most one replacement on its way. The bench takes parts in the order that they were cut, and a change to the hand passes applies to those already there.
- A part's nth pass takes 2n hours. Finishing stops early at the abrasive's limit.
- A machine wears only while it cuts, and faster the looser it is. Now and then a part takes a knock of 5 to 25 µm, which oil doesn't soften.
- A piece has the error that its machine has as the job ends. An error equal to the tolerance passes.
- Errors run from 1 to 2,000 µm, where a machine is as loose as it can get.
- Clock parts beyond the twelve that a clock needs count toward later clocks. The game has no end.
- The foreman mentions a stopped good only if it's the best-paid one that its machine could make, and after his more pressing advice.
- Money is shown in full where the header has room for it beside the word "paused", whether or not the game is paused. Otherwise it's in millions, rounded down to one decimal, as "$33.8M". So are Sold and Scrap from 1,000,000 up. Only what's shown is rounded.
- At 80 columns the whole header shows up to day 9999999 and $9999.9M.
- A shop is saved only if the player names a folder for it. No time passes while it's closed.
- A damaged save is refused and left alone, and so is a shop that another run has open. If a save fails, the screen says "Not saved" until one works, and the game goes on.
- In a game with a folder, `q` saves and leaves, on any page or notice. If that save fails, it asks, and gives the reason and the day and hour of the last good save, or says that there's been none. A shop that was just opened counts as saved at the hour that it opened at.
- The shop waits while that question is open, and an autosave that works closes it. `n` or Escape goes back to the page, and not to a notice that was over it. `y` tries once more, and exits with 0 if it saved, or else with the reason and 1.
- Ctrl-C, a signal and a closed terminal try one last save, and never ask.
- In a game with no folder, `q` asks once the shop's first hour has passed.
- A game keeps to the folder that it opened, even if that's renamed. If it's removed, that game can't be saved again. The folder may be a link, but the save in it may not.
- A shop that an earlier build saved still opens, as it was.
