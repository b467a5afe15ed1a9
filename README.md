# Seamless Loop Fitter

A scene that's built from several artists' animation loops may take hours to come back to its start. `loopfit` proposes small changes to their timing, so that the whole scene loops within a limit that you choose. No frame disappears or changes order, and no loop changes by more than its artist allows.

## A first scene

This is examples/mar.scene. The sea may get 5% longer or shorter, and the bird has to stay as it was drawn.

    # The sea and a bird, for a GIF.
    tick 10ms
    limit 1s

    layer mar
      lengths 100 210 ms
      stretch 5%

    layer pássaro
      lengths 2 2 at 20fps
      locked

Build the command, and run it on that file:

    stet build -o tmp/loopfit
    tmp/loopfit examples/mar.scene

It prints this:

    As drawn, the scene repeats every 6.2 s.
    Fitted, it repeats every 600 ms (60 ticks of 10 ms).

    mar: 2 loops of 300 ms, was 310 ms (-3.23%, may stretch 5%)
      frame  was ms  now ms  ticks  change
      1         100     100     10
      2         210     200     20  -4.76%

    pássaro: 3 loops of 200 ms (locked)
      frame  was ms  now ms  ticks  change
      1-2       100     100     10

    Which frames show when:
      at tick  at ms  for ticks  for ms  mar  pássaro
            0      0         10     100    1        1
           10    100         10     100    2        2
           20    200         10     100    2        1
           30    300         10     100    1        2
           40    400         10     100    2        1
           50    500         10     100    2        2

So if the sea's second frame loses 10 ms, the scene repeats every 600 ms and not every 6.2 s. The report gives each layer's new frame lengths, and the sheet at the end says which frame of each layer to show when.

Every new length is a whole number of **ticks**, which are the steps in which your GIF or screen can change. A **pass** is one playing of a loop, so here the sea has two passes, which the report calls "2 loops".

## Running it

    tmp/loopfit examples/praia.scene --tick 120hz --limit 12s --csv tmp/praia.csv

`--tick` and `--limit` replace the file's values, `--uneven` allows [uneven passes](#uneven-passes), and `--csv` saves the sheet in place of printing it. If you give `-` as the file, the scene is read from standard input.

The exit code is 0 for a fit. It's 1 if no length fits, and the message then says what's in the way. It's 2 for a mistake in the input, and 3 if the sheet can't be saved or the report can't be printed.

`--csv` replaces an existing file, also through a link, only if it's empty or is a sheet. A sheet begins with `at tick`, after any byte-order mark and opening quote. **A sheet is replaced even if you've edited it.** Any other file is refused before fitting, with exit code 2, and one that can't be read is left alone, with 3. Pipes, devices and standard output are written to without this check.

## The scene file

A scene file gives the tick and the limit, and then each layer with its frames and what may change. There are more scenes in examples/.

    tick 10ms    # Every fitted frame lasts a whole number of ticks: 10ms for a GIF, 60hz for a screen.
    limit 20s    # The longest scene to try, in ms, s, min or h.

    layer ondas
      lengths 310 310 420 ms      # One whole number for each frame, in order.
      stretch 5%                  # The loop may get up to 5% longer or shorter.

    layer gaivota
      lengths 8x1 2 at 12fps      # Eight frames of 1/12 s, then one that's held for two.
      stretch 7,5%                # A decimal comma works as a point does.

    layer farol
      lengths 60 30 at 60hz       # Screen refreshes.
      locked                      # Every frame keeps its exact length.

Stretch limits the length of the whole loop. A single frame can change by more, since it's rounded to ticks and gets at least one, for which the loop's other frames give up the time. `stretch 0%` keeps a loop's length but lets its frames be rounded, which `locked` doesn't. Every pass of a loop has the same timing, unless its layer is `uneven`.

Times are read exactly but printed rounded, so write a screen's tick as `60hz`. A locked frame is never rounded, so a locked refresh doesn't fit a tick of `16.667ms`.

## Limits to know about

- A point or a comma in a number is always a decimal mark, in the file and in the options. So `1,000s` is 1 s, and nothing warns you.
- `#` starts a comment even in a layer's name. So `peixe #1` and `peixe #2` are refused as two layers named "peixe".
- A [slack frame](#a-slack-frame) may fall to one tick, and only its row in the report shows that.
- The CSV heads a layer named `-fundo` or `@ana` as `'-fundo` or `'@ana`, so that a spreadsheet doesn't run the name as a formula.
- Ctrl-C during a save leaves a hidden file beside the CSV, whose name ends in `.saving~`. You can delete it, and any old CSV is kept.
- A 10 ms tick often gives rows of 10 ms, which browsers play much slower in a GIF. `--tick 20ms --uneven` avoids them, though a loop may then need more stretch to fit.
- A long limit takes time. A dozen layers at 1 ms take about 6 s for a day, but only with small stretches. Twelve loops of 30 s at 50% take about 45 s. [How long it takes](#how-long-it-takes) has more.

## Which fit you get

The **drawn bound** is the exact repeat time as drawn, plus the smallest stretch that any layer allows. A locked layer counts as 0%. So 500 ms, with layers at 2% and 5%, gives 510 ms.

If some length fits that's within both the limit and the drawn bound, ends included, you get the least disruptive of those. Otherwise you get the least disruptive fit up to the limit, if there is one. When that's longer than the drawn bound, the report says `Nothing as short as the drawn scene fits in whole ticks.` after its "Fitted" line, and the exit code is still 0.

A layer's **disruption** is the mean squared relative change of its frames, with each weighted by its length as drawn. The least disruptive fit has the least sum of that over its layers. Of the lengths that have exactly the least, the shortest scene wins, and so does the shortest loop for each layer that isn't uneven. Fits that differ by up to 5 parts in 10¹⁸ for each layer, or 8 for an uneven one, may count as equal, so a loop of a billion ticks may come out a tick short even if it fits as drawn. Where the drawn bound doesn't stop it, a higher limit often gives a gentler but longer scene, so set it to the longest that you'd be happy with.

## Which frames get the spare ticks

Unless it has a [slack frame](#a-slack-frame), a loop's ticks are shared among its frames in the least disruptive way. Where there's more than one, two rules decide. Neither changes the loop's length or its disruption.
- Where a tick would be exactly as gentle on frames of different drawn lengths, the one that was drawn longer gets it first. So `1 1 3 at 12fps` in 42 ticks becomes 8 8 26, and not 9 8 25.
- Take the n frames of a layer that were drawn with one length, neighbors or not, and count them from 0 in their order. If k of them get a tick more than the others, they're those at j × n ÷ k, rounded down, for each j from 0 to k − 1. So with three spare ticks, eight equal frames have the first, third and sixth long. With two, six have the first and fourth.

## Uneven passes

With equal passes, a loop of 1/3 s can't play three times in a second of 10 ms ticks. A line `uneven`, anywhere among a layer's lines, lets its passes differ by a tick:

    layer peixe
      lengths 4x1 at 12fps
      stretch 5%
      uneven

`--uneven` allows that for every layer that isn't locked. In the file, `uneven` is a mistake before any layer, with words after it, twice in a layer, or in a locked one.

With that line, examples/aquario.scene repeats every 1 s, and not every 8 s. A layer whose passes differ gets two blocks, with the long passes first, and each lists its passes from 1. The sheet and the CSV play each pass by its own timing.

    peixe: 1 loop of 340 ms, was 333.333 ms (+2.00%, may stretch 5%)
      passes 1
      frame  was ms  now ms  ticks  change
      1      83.333      90      9  +8.00%
      2      83.333      80      8  -4.00%
      3      83.333      90      9  +8.00%
      4      83.333      80      8  -4.00%

    peixe: 2 loops of 330 ms, was 333.333 ms (-1.00%, may stretch 5%)
      passes 2-3
      frame  was ms  now ms  ticks  change
      1      83.333      90      9  +8.00%
      2-4    83.333      80      8  -4.00%

- In a scene of L ticks, each of n passes lasts L ÷ n ticks, rounded down, and k of them last a tick more, where k is the remainder. Counting from 0, the long ones are those at j × n ÷ k, rounded down, for each j from 0 to k − 1.
- Each pass has to be within the layer's stretch by itself, and shares its ticks among its frames as any loop of its length does.
- The layer's disruption is the mean of its passes', and it gets the n with the least. In a tie, the largest n with equal passes wins. If the tie has none of those, the n whose mean pass is nearest the drawn loop's length wins, and then the larger.
- The scene's length is chosen as above.

If nothing fits, but the same run with `--uneven` would, the message ends with a line such as `With --uneven, it would repeat every 12 s.` The exit code is still 1, and nothing is saved.

## A slack frame

A line such as `slack 5`, anywhere among a layer's lines, names the one frame that takes up the loop's change. Frames are numbered from 1, as in the report. So a frog can rest longer, and jump as it was drawn:

    layer sapo
      lengths 4x100 600 ms
      stretch 10%
      slack 5

examples/lagoa.scene fits that loop to 1.1 s. Without the line it would become 4x110 660, and with it:

    sapo: 1 loop of 1.1 s, was 1 s (+10.00%, may stretch 10%)
      frame  was ms  now ms  ticks   change
      1-4       100     100     10
      5         600     700     70  +16.67%

- Each other frame gets the whole number of ticks nearest its drawn length, and at least one. An exact half goes up.
- The slack frame gets the rest of the pass, in long and short passes alike. So there are no spare ticks, and it may end up several ticks from frames that were drawn equal to it.
- Like any frame, it needs a tick, and can't be longer than a frame that was drawn longer, or shorter than one that was drawn shorter. A pass that would need that doesn't fit. With `slack 1`, `100 110 ms` may become 110 110, but not 120 110.
- Stretch still limits the whole pass. Disruption is measured on these timings, and the scene's length and the numbers of passes are chosen as above.

If a slack frame leaves its layer no pass at all, or none within the limit, the message for no fit says why. If the layers only fail to fit together, it names each slack frame that keeps its layer from using all of its stretch, unless the locked and 0% layers clash by themselves.

`slack` is a mistake before any layer, with anything but one whole number from 1 to the layer's count of frames, twice in a layer, or in a locked one.

## What's proved, and what's tested

A proved rule holds for every scene once it has been read, in each run that finishes. A tested one has been tried on many scenes, but not on all.

These rules are proved of the fit. They're the claims on `fit` in src/fit.stet, in the same order, and src/rules.stet defines their terms. For a layer with a slack frame, only timings that follow [its rules](#a-slack-frame) count as fits.
1. The scene is within the limit, and every layer plays a whole number of passes that fill it exactly. Locked frames keep their exact length, and each pass of every other loop stays within its stretch. A layer's passes differ by a tick at most, and only if it's uneven.
2. The long passes are [spaced evenly](#uneven-passes). The steps from one to the next differ by one pass at most, even where the scene starts over.
3. In every pass, every frame gets at least one tick, and a frame that was drawn longer than another never ends up shorter than it, even if one is a slack frame. In a layer with a slack frame, every other frame has its nearest whole ticks.
4. In a layer with no slack frame, no other way to share a pass's ticks among its frames is less disruptive, and frames drawn alike stay within a tick of each other. The spare ticks go [where the two rules say](#which-frames-get-the-spare-ticks). Among frames drawn alike, the steps from one spare tick to the next differ by one frame at most, counting round from the end of that pass to its own start.
5. It finds no fit only if there is none in whole ticks, with the passes that the layers allow.
6. A fit is longer than the drawn bound only if nothing fits within both that and the limit.
7. You get the least disruptive fit that's within both the limit and the drawn bound. If none is that short, you get the least disruptive within the limit. Fits within [a tiny margin](#which-fit-you-get) of each other may count as equal.
8. If several of those fits tie exactly for the least disruption, your scene is no longer than the shortest of them.
9. If several numbers of passes tie exactly for a layer's least disruption, none of them beats yours by [the rules for ties](#uneven-passes).

These are proved too, each in the file that's named:
- Whatever fits a scene still fits it with `--uneven` (src/scene.stet).
- The repeat time as drawn is the first moment at which every layer ends a loop (src/span.stet).
- The report has the "Nothing as short" line just when the fit is longer than the drawn bound (src/report.stet).
- The sheet's rows run from tick 0 to the end of the scene, with no gap or overlap, and the last ends just as every layer ends its last frame. Each layer's frames show in order, for just as long as the fit says. A row ends only when some layer's frame does (src/sheet.stet).
- The report and the sheet are both made from the fit that was found, and the scene that it was found for. No file is changed unless a fit was found and the check for `--csv` accepted that file (src/main.stet).

The proofs stop where a fit or a row is handed over to be written as text. The rest is only tested:
- Tests cover reading the file, reading and applying the options, and all printed text and CSV. Generated scenes are run through the command, and the frame tables, lists of passes and sheets are read back and compared with a slow model.
- They cover the reasons given for no fit, the line that suggests `--uneven`, the exit codes, and that the CSV is saved whole or not at all.
- They try whether the check for `--csv` accepts just the files that are empty or sheets. That check is made again after the sheet's last row, but it can't see a file that another program saves in the moment between that and the replacing.
- They try whether a run finishes, and whether extreme numbers overflow. Overflow is also checked at run time, and would stop the run.

The slow model tries every timing, and never rounds a disruption. It's also compared with the fit on 4,000 scenes of up to 5 layers and 16 frames each, on 4,000 more with uneven layers, and on 4,000 with slack frames. Those tests fail if too few of them reach a rule, such as the drawn bound or a tie. Other tests seek out ties in which one layer gains just what another loses, and each kind of tie between numbers of passes.

## How long it takes

Time grows with the number of ticks in the limit, or in the drawn bound if something fits within that. A dozen layers at 1 ms, with stretches of a few percent, take about 0.2 s for a limit of an hour, and 6 s for a day. If they're all uneven, they take about 1 s and 30 s. Slack frames don't add to these costs.

Wide stretches and very long loops cost more, and memory grows with the ticks that a loop may stretch by. For a day at 1 ms, twelve loops of 30 s at 50% take about 45 s. One loop that lasts a day, at 5%, takes about 15 s and 190 MB.

A run that finds no fit may take as long as an uneven one, since it then tries `--uneven`. But it ends at once, whatever the limit, if a layer can't fit by itself, or if the locked and 0% layers rule out every length.

## Finding your way in the code

src/main.stet runs the command, and scene_file.stet reads the scene. fit.stet then fits it in four steps:
1. periods.stet finds the lengths that each layer's pass may have.
2. scoring.stet scores how disruptive each of those is.
3. search.stet finds the best length for the scene. If there's none, no_fit.stet works out why.
4. pass_count.stet picks each layer's number of passes, and timing.stet gives its frames their ticks.

report.stet and sheet_text.stet print the result. Lemmas are in src/proofs, the slow model is src/model.tests, and src/command has the tests that run the whole command, with a file for each group of rules. NOTES.md lists the rules that a change has to keep. Run `stet prove --thorough` and then `stet test --thorough --scripts` to check one.
