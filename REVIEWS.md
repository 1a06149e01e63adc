# Reviews

## 2027-01-08: independent review of 5a43108

### What I tried
- Read the spec, the code and every claim, and the 35 guards. I found no input that fails a guard, and no break of NOTES.md's seven rules.
- Played the built program in a terminal: every page and dialog, small screens, Ctrl-C, and closing the terminal.
- Folders: links to them and in them, a file in place of one, odd names, an empty save, two runs at once, and a folder that's renamed, replaced or removed during a game.
- A save from the first build that could save (2304cf6) opens. So do shops that have run at top speed for a night (14 MB) and for a week (314 MB, 840 MB of memory, and under a second to save).
- Followed the foreman in 8,000 games, from new shops and from ones left for months on random orders. He reached a clock in all 6,000 that had no stopped good.

### Bugs, worst first
All three are now fixed, in the commits that follow the review.

1. **A running game writes over another shop.** Start `tmp/main shop`. While it runs, `mv shop moved`, and copy a 110-day shop to `shop`. A second `tmp/main shop` opens that. Quit the second, and then the first. The 110-day shop should be untouched, since the first run never locked or read it (README.md, rule 8). It was replaced by the first run's shop with no warning, and `moved` was left empty. With the rename alone, quitting fails to save.
2. **The foreman leaves a player stuck on a stopped order.** In a new shop, set 5 passes and stop all three machines' hinges. After 100 days there's no money, no work and no advice. Stop one clock part instead, and there's never a clock, and again no advice. README.md says "If you're stuck, do what the foreman says", and that his advice leads to a clock.
3. **The foreman condemns a machine that has just been mended.** Take `Shop(1)`, run it for 30 days on 0 passes, and then follow him. At hour 831 the grinder is being given its second new part, and he says "The grinder can't even make hinges. Select it and press r." Its next inspection reads 344 µm, and hinges need 500. He should wait for that, since fitting a part voids the last inspection (NOTES.md). Heeding him throws away two new parts. It happened in 890 of 2,000 recoveries.

### For the owner to decide
The owner has since answered all five. NOTES.md and README.md have what holds now.

- **Should `q` ask first while saves are failing?** With a full disk or a removed folder, the screen says "Not saved", but `q` quits at once and all play since the last good save is lost. A game with no folder does ask.
- **Should a save that's copied into the folder during a game be kept?** The running game writes over it, so a backup has to be restored with the game closed. The other way is to stop saving, which loses the running game.
- **Should a replacement that's worse than the old part be fitted?** It is, as NOTES.md says. On 0 passes, one `r` takes the lathe from 400 to 601 µm, where it can make nothing, and the order can't be canceled.
- **Should a second Ctrl-C wait for the last save?** It kills that save, which loses up to 30 seconds of play. The file is unharmed.
- **Should very large figures be shortened?** At 80 columns, after a night at top speed the header says "paus…". After a week it hides the speed, and the Goods page runs Price into Sold, as in "$1801080146".
