# Stopping While Ahead

A web page that shows new investigators why early looks at a trial have to be planned. It has four chapters.

1. **Peek.** Scroll through an invented trial of a sleeping pill, and stop it whenever you're convinced. Then learn the truth.
2. **Repeat.** The same habit is applied to 5,000 studies of pills that do nothing, and the false victories are counted.
3. **Plan.** Drag looks along a timeline and raise their thresholds, trading false alarms against missed effects and early answers. Looks can also be moved by the arrow keys, or typed. A link shares a plan.
4. **Judge.** Lock the plan, and try it on a sealed batch of studies that it wasn't tuned on.

It's written in Stet, whose pages are experimental, and has been tried only in Chromium. There's no server.

    stet run --watch    # serves it at http://127.0.0.1:8080, with Node 22.15 or later
    stet prove          # proves the claims
    stet test           # runs the tests, most of the page's in Chromium
    stet release        # writes the site to site/dist

## Choices that the brief left open

- A study has 400 patients over 40 weeks. Sleep is normal, with a known standard deviation of 60 minutes, and a working pill adds 20.
- A study stops only for benefit, so the false-alarm rate to keep is a one-sided 2.5%. The p-values shown are two-sided.
- The reader's first trial is picked to be tempting, and the page says so when it ends. Later ones are random.
- A plan has up to ten looks, with thresholds from z = 1 to 5. Its last look is always in week 40.
- Plans are all judged on one sealed batch, so that they can be compared. A plan that's locked after that batch's results were seen is marked "After a peek", until the reader opens a new batch for all of them.
- Only the number of the last sealed batch is saved, so that a reload doesn't seal it again. If it can't be saved, or what's saved is damaged, the next number is drawn at random from a billion. Another browser starts again from batch 1, and so does one whose storage is cleared.

## The rules that it keeps

The claims are in site/src/rules, which has no vars or views.

**Each simulated study stops at its first boundary crossing, and is counted in exactly one outcome.** It's proved, for every plan and study, that:
- a plan's looks are in order, and end in the last week;
- a study wins at the earliest look whose threshold it reaches, and has no win if there's none;
- its results after that look change nothing;
- a tally counts each study once, as an early win, a final win or no win, and the three rates count the right ones of those;
- adding looks or lowering thresholds never takes a win away or delays it.

The counts at each look, and the wall of dots, are only tested. The reader's own trial stops when she says, and it's proved that it can't then go on, or ever go back.

**Changing the stopping rule reuses the same studies.** A batch is made from its number alone, and a plan only reads it. It's proved that judging another plan leaves the sealed batch as it was, and that every judged plan's results come from that batch. That chapters 2 and 3 keep their studies is only tested.

**Thresholds tuned on one batch are judged on a separate batch.** Tuning accepts only the practice batch, by its type. It's proved that the sealed batch never has the practice batch's number, that a new one has a higher number than the last, and that different numbers have different seeds. That different seeds give different studies is only tested. It's also proved that the shift which tuning finds keeps false alarms on the practice batch to 2.5%, and that 0.01 less wouldn't, unless the thresholds can go no lower.

**The resulting rates are labeled as estimates.** This is only tested, like everything else that the page draws or says.

The simulation, the intervals and the rounding are only tested too. test/reference.py is a separate version of the simulation, which works out the tests' exact figures and checks that the tests quote them. The rates are also compared with Armitage's table and the published boundaries, and the intervals with Newcombe's examples. Page tests read back the figures and drawings, and try scrolling, interrupted drags, bad entries, damaged links and reloads.

## The code

In site/src, `rules` has the statistics, `charts` has what the charts share, and `trial`, `habit`, `design` and `judging` are the four chapters.

The page uses Stet's look, data table, toasts, icons and undo. It leaves out widgets/range_slider, which has two thumbs on one axis, where a look moves on two. It also leaves out widgets/tooltips and widgets/tabs, so that every explanation and chapter stays in sight, even on a touch screen.
