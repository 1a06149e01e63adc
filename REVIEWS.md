# Reviews

## 2027-01-08: independent review of 5a43108

### What I tried
- Read the spec, the code and every claim, and the 35 guards. I found no input that fails a guard, and no break of NOTES.md's seven rules.
- Played the built program in a terminal: every page and dialog, small screens, Ctrl-C, and closing the terminal.
- Folders: links to them and in them, a file in place of one, odd names, an empty save, two runs at once, and a folder that's renamed, replaced or removed during a game.
- A save from the first build that could save (2304cf6) opens. So do shops that have run at top speed for a night (14 MB) and for a week (314 MB, 840 MB of memory, and under a second to save).
- Followed the foreman in 8,000 games, from new shops and from ones left for months on random orders. He reached a clock in all 6,000 that had no stopped good.

### Bugs, worst first
All three are now fixed, in the commits that follow the review.

1. **A running game writes over another shop.** Start `tmp/main shop`. While it runs, `mv shop moved`, and copy a 110-day shop to `shop`. A second `tmp/main shop` opens that. Quit the second, and then the first. The 110-day shop should be untouched, since the first run never locked or read it (README.md, rule 8). It was replaced by the first run's shop with no warning, and `moved` was left empty. With the rename alone, quitting fails to save.
2. **The foreman leaves a player stuck on a stopped order.** In a new shop, set 5 passes and stop all three machines' hinges. After 100 days there's no money, no work and no advice. Stop one clock part instead, and there's never a clock, and again no advice. README.md says "If you're stuck, do what the foreman says", and that his advice leads to a clock.
3. **The foreman condemns a machine that has just been mended.** Take `Shop(1)`, run it for 30 days on 0 passes, and then follow him. At hour 831 the grinder is being given its second new part, and he says "The grinder can't even make hinges. Select it and press r." Its next inspection reads 344 µm, and hinges need 500. He should wait for that, since fitting a part voids the last inspection (NOTES.md). Heeding him throws away two new parts. It happened in 890 of 2,000 recoveries.

### For the owner to decide
The owner has since answered all five. NOTES.md and README.md have what holds now.

- **Should `q` ask first while saves are failing?** With a full disk or a removed folder, the screen says "Not saved", but `q` quits at once and all play since the last good save is lost. A game with no folder does ask.
- **Should a save that's copied into the folder during a game be kept?** The running game writes over it, so a backup has to be restored with the game closed. The other way is to stop saving, which loses the running game.
- **Should a replacement that's worse than the old part be fitted?** It is, as NOTES.md says. On 0 passes, one `r` takes the lathe from 400 to 601 µm, where it can make nothing, and the order can't be canceled.
- **Should a second Ctrl-C wait for the last save?** It kills that save, which loses up to 30 seconds of play. The file is unharmed.
- **Should very large figures be shortened?** At 80 columns, after a night at top speed the header says "paus…". After a week it hides the speed, and the Goods page runs Price into Sold, as in "$1801080146".

## 2027-01-08: independent review of 732bd15

### What I tried
- Read the spec, the code and every claim. I found no break of NOTES.md's fourteen rules, no lost play and no crash.
- Typed random keys in 200 games, with resizes, both singly and in bursts. The screens were the same either way.
- Left 2,000 shops on random orders, taking and giving up commissions. In each, the ledger's good parts matched the counts, each part's clock was found, and the shop read back from its bytes. The foreman then led every one to another clock, in four months at most.
- Ran 3,000 commissions to watch who cuts replacements. No short machine took one that a machine with its twelve could cut, and none waited more than 43 hours for a machine with its twelve. In other runs, each of the four kinds of clock could be delivered.
- Played the built program in a terminal: `x` and then `q` with the folder removed, `y` twice, Enter twice on a commission, reopening with one open, and going from a clock to its parts' parents and back.
- Saves: one cut short, two runs at once, the program piped into itself, and a kill during a save. A shop of a week at top speed (310 MB, and 830 MB of memory) opens in a second, and saves in about as long.

### Bugs, worst first
There's one, and it's only in what's shown. It has since been fixed.

1. **In a very old shop, the news gives the wrong generation.** Take `Shop(1)` with all machines on 5 passes, wear 3 and inspections every 24 hours. At each midnight buy one level each of hands, abrasive and oil, where there's the money. At every 40th midnight from the 160th, take a mantel clock. Save after 1,008,000 days, which is a week at top speed, and open that at 80 by 24. The Floor should say "generation 371296" of bearing #5038074, as the Ledger does, or show that the line is cut short, since README.md says that the game is drawn for 80 by 24. It says "day 1007999 00:00  Fitted grinder bearing #5038074: 10 → 4 µm, generation 37129", with no sign of the missing digit.

### For the owner to decide
The owner has since answered all three. NOTES.md has what holds now.

- **Should Enter ask before it pays an outlay?** On the Clocks page, Enter also opens a delivered clock, and Left from that list lands on the chronometer. So from a clock's parts, one Left too many and then Enter spent $75,000, which is never returned. README.md does say that Enter takes a commission.
- **Should the foreman warn when a machine with its twelve will cut a much worse part?** At the usual "Cut within" of 500 µm, it gets the work over a far truer machine, as the ticket asks. In the 3,000 commissions, half of them on odd orders, 176 of the 7,234 such parts went to a machine that read at least twice what the other did. The worst read 86 µm.
- **Should a run with no terminal start a shop?** `tmp/main fresh | cat` is refused, but leaves a new save in `fresh`. The first real run then opens without the help, and the shop is already running.

## 2027-01-08: independent review of eb963dc

### What I tried
The code is the same as in the last review, so I read it and then tried what that one didn't, mostly in the built program.

- Ctrl-Z, and then `fg`, `bg`, `kill`, leaving the shell or closing the terminal. No play was lost.
- A terminal that has stopped taking output, and then a signal, a key, an autosave or closing it. Autosaves go on, and closing it saves.
- The command line: an empty name, `-`, `.`, a name that isn't UTF-8, one shop inside another, and a pipe or a folder in place of the save.
- Pasted text, function and control keys, a terminal's replies and bad UTF-8, on every page and at `x`'s question. None gave an order. The screen came back whole from 1 by 1 and from 500 by 200.
- Real time: all three speeds are exact, and holding Up or `i` doesn't slow the shop. Four minutes at top speed leaked no memory or open files.
- Saves of 13 days that I made with six earlier builds, from 2304cf6 to 5955604. Each opened where it was left. The five from before commissions refuse today's save, and leave it alone.
- Followed the foreman in 500 shops, to a first clock and then through each kind of commission. A first clock took the equivalent of 16 to 19 minutes at the normal speed.

### Bugs, worst first
There's one new one, which loses up to 30 seconds of play. The last review's bug in the news was still open. Both have since been fixed.

1. **A signal doesn't save the shop if the terminal has frozen.** Copy src/old_saves/commissions.save to `shop/workshop.save`, and run `tmp/main shop` in a tmux of its own, at 80 by 24. Press `f` twice and watch for 6 seconds, to about day 176 and $50,565. Freeze the terminal with `kill -STOP` on that tmux server, wait 5 seconds, and `kill` the game. Once it has ended, `kill -CONT` the server and open the shop again. It should be at about day 184, as it is after the same steps without the freeze, since NOTES.md says that "Ctrl-C, a signal and a closed terminal try one last save", and nothing was wrong with the disk. The game ended 12 seconds after the signal, with no save and no message. The shop opened at day 166 08:00 with $28,235, so even the play from before the freeze was gone. SIGHUP and SIGINT do the same. So does SIGTERM on a bare pseudo-terminal that hasn't been read for 3 seconds.

### For the owner to decide
The owner has since answered both. NOTES.md and README.md have what holds now.

- **Should the shop wait while its terminal is frozen?** It runs on, but Space, `q` and Ctrl-C do nothing until the terminal takes output again. At top speed, about 25 days passed after Space was pressed, in 15 seconds, which is longer than three of the four commissions last.
- **Should the foreman say more for the finest clocks?** README.md says to do what he says if you're stuck. Doing just that, every hour, delivered 58 of 500 chronometers, and lost the $75,000 on the rest. Also stopping all goods and setting 8 passes, which he never suggests, delivered 336. For regulators it was 284 and 413.
