# Notes

## Open questions
- **What counts as a part?** Screws, bearings and clock parts do, so each gets a permanent record. Other goods, such as hinges, are only counted.
- **Should a shop outlive the program?** SPEC.md names no file, so a shop is saved only if the player names a folder for it. No time passes while the program is closed.

## Rules that must always hold
1. A job only goes to a machine whose last inspection says it can meet the tolerance.
2. No machine makes its own replacement parts.
3. A part inherits its maker's error. Only hand finishing makes it better than its parents, and hand finishing never makes it worse.
4. A part's record of the machine and the installed parts that made it is never changed or lost.
5. A machine never gets truer unless it's given a new part.
6. I'm paid for every piece that's within tolerance, and never for scrap.
7. However far my shop has drifted, I can bring it back.
