# Reviews

## 2027-01-08, at 53723b0

One minor bug, in a message. No wrong fit, report or sheet was found, and no panic.

### What was tried
- About 68,000 random scenes against a new model in exact fractions, written from README.md's rules. Of the 22,600 that fit, 12,300 had a slack frame, 2,900 had uneven passes and 45 passed the drawn bound. Exit codes, each frame's ticks, lists of passes, sheets, CSVs and the `--uneven` suggestion all agreed.
- Each mistake in a `slack` line, odd names and numbers, the examples cut at every byte, 4,500 damaged copies of them, a scene given twice, and the program piped into itself.
- `--csv` onto the scene, links to it, a folder and standard output. A full standard output, and Ctrl-C during a save.
- A dozen layers at 1 ms for a day: 3 s, or 21 s if uneven, with slack frames or without. A loop of a day: 3 s.

### Bugs
1. **Minor: when a slack frame keeps its loop from shrinking to the limit, the message doesn't mention it.**

       tick 10ms
       limit 900ms
       layer sapo
         lengths 4x100 600 ms
         stretch 20%
         slack 1

   The right answer is exit 1, saying that slack frame 1 would get no tick. The stretch allows 900 ms, and the scene fits with `slack 5` or with no `slack` line. The ticket asks for "what's in the way", and README.md says that if a slack frame leaves its layer no pass at all, the message says why. I take that to cover no pass within the limit.

   The program exits with 1, but its only reason is `sapo (may stretch 20%): its loop of 1 s can't be played once within the limit.` That's what it says of a loop with too little stretch, and it still says so at `stretch 100%`. The slack frame also goes unnamed for `12x1 at 60fps` with `stretch 20%`, `slack 12` and `limit 200ms`. There the loop "passes the limit once it's made of whole ticks of 10 ms", though without the `slack` line it fits in 20 of them.

### For the owner to decide
These follow the rules as they're written, but could hurt a user.
- **`--csv` can destroy a scene.** Only a file that holds exactly the scene that was read is protected. With a copy of examples/praia.scene as p, `sed s/20s/30s/ p | loopfit - --csv p` replaces p with the sheet, with no warning. `--csv other.scene` replaces that scene too.
- **A slack frame may not pass a frame of another drawn length** (the open question in NOTES.md). At a tick of 10 ms, `100 110 ms` with `stretch 50%` and `slack 1`, beside a locked 230 ms, has no fit within 230 ms, where 120 110 would do. The ticket doesn't state that restriction.
- **Nothing else keeps a slack frame from falling to one tick.** The scene in bug 1, with `limit 910ms`, takes frame 1 from 100 ms to 10. The frame's row does show -90%.
- **A thousands mark is read as a decimal mark,** with no warning. `--limit 1,000s` is 1 s, and gave a fit that shrank a loop by 9% where 1,000 s would have changed nothing. The report itself writes "1,080 ticks".
- **A `#` cuts a layer's name.** `peixe #1` and `peixe #2` are refused as two layers named "peixe".
- **Rounded times can make a reason look false.** A locked `62 at 60hz` with `limit 1.033s` is told that "its loop of 1.033 s can't be played once within the limit".
- **A huge limit is searched in silence, even if the locked layers rule it out.** Locked loops of 1009, 1013, 1019 and 1021 ms, at 1 ms, take 0.6 s to be refused for a day, and 19 s for `limit 1000h`.
- **Ctrl-C during a save leaves a hidden file** beside the CSV, named `.NAME.….saving~`, which was 134 MB here. The old CSV is kept.

## 2027-01-08, at 84a0379

A second look at the same code, where the review above didn't go. No new bug was found. Its bug 1 is still open.

### What was tried
- 58,000 random scenes with extreme numbers, against a new exact model: ticks from a nanosecond to years, rates with up to nine decimal places, and frames of hundreds of millions of units beside frames of one. 34,000 fit. Exit codes, scene lengths, both repeat times, and the sheet's times and alignment all agreed, and nothing overflowed.
- 82,000 more with everyday rates and tight limits, of which 52,000 had no fit. Each message named just the layers that are blocked, or the locked clash, or just the slack frames that hold a layer back.
- `--csv` to pipes, open descriptors, dangling and circular links, a hard link, long names and names that aren't UTF-8. Roundabout paths to the scene, a save that hits a limit on file size, and eight saves to one file at once.
- Closed input and output, UTF-16, repeated options, and layer names that look like formulas or headings, or have quotes, wide characters or emoji.
- Other shapes of large scene: wide stretches, hour-long loops, 200,000 frames in a layer, a tick of 48000hz, a sheet of 17 million rows, and 20,000 layers. Each fit or refusal took under a minute and 160 MB, and the slowest run took 71 s with its sheet.

### For the owner to decide
- **`loopfit --csv *.scene` destroys a scene, in a folder that has two.** With copies of aquario.scene and lagoa.scene, it replaces the first with the second's sheet, and exits with 0. This is the known gap in `--csv`, but all it takes is forgetting the CSV's name.
- **The reason for no fit can leave out a tick that's too coarse.** `12x50 ms` with `stretch 20%`, `tick 50ms` and `limit 550ms` is told only that "its loop of 600 ms can't be played once within the limit". Twelve frames need twelve ticks, and it fits at `tick 10ms`. I don't count this, since the message is true and nothing promises to name the tick. It's the same message as in bug 1, with no slack frame, so try it when that's fixed.
- **Layers at `stretch 0%` that clash aren't pointed out, as locked ones are.** Loops of 1010 and 1000 ms at 0%, with `tick 10ms` and `limit 20s`, get only "Each layer fits by itself, but not all together" and the usual advice. Add `100 110 ms` with `stretch 20%` and `slack 1`, and that's the only layer named, though no change to it can help.
- **README.md's 6 s for a dozen layers and a day holds only for small stretches.** Twelve loops of about 30 s at 50%, with equal passes at 1 ms, take 33 s.
- **`--csv out > out` loses the report,** with exit 0. The file holds only the CSV.
- **A layer named `-fundo` or `@ana` is headed `'-fundo` or `'@ana` in the CSV.** That keeps a spreadsheet from running it as a formula, but neither README.md nor NOTES.md says so, and a script that looks up a column by name would miss it.
