# Reviews

The four bugs below have since been fixed. So have two of the points for the owner: the silent failed save, and typing three decimals.

## 2027-01-09, at cba67d2

One bug was found. The built page was tried in Chromium, with mouse, touch and key events.

### Bug: after one failed save, a tab erases the plans that other tabs save

Start with nothing saved.

1. In tab A, lock "Pocock".
2. Fill the browser's storage, lock "No peeking" in A, and free the storage again.
3. Open tab B, and lock "Haybittle–Peto". Reload B. It has Pocock and Haybittle–Peto, so that was saved.
4. Go back to A, and press "Open a new sealed batch". Reload B.

**The right answer.** Haybittle–Peto is still in the table, since it was saved and nobody removed it. TICKET.md and README.md say that the browser keeps the judged plans, and that its tabs share one table. README.md lets a failed save lose only what wasn't saved, and lets one tab overwrite another only within a few milliseconds.

**What it did.** A never showed Haybittle–Peto, even three seconds after coming to the front. After step 4, both tabs have only Pocock and No peeking. Haybittle–Peto is gone for good, with no warning. Locking or removing a plan in step 4 does the same, and a plan that B had removed comes back. If the storage is never full, nothing is lost.

```sh
stet eval site/src/app.stet <<'END'
lock = "Lock this plan and judge it"; a = open_tab("/"); a.click("Pocock"); a.click(lock); a.set_storage_full(true); a.click("No peeking"); a.click(lock); a.set_storage_full(false); b = open_tab("/"); b.click("Haybittle–Peto"); b.click(lock); b.reload(); first = b.texts(css(".scoreboard .name")); a.click("Open a new sealed batch"); b.reload(); (first, b.texts(css(".scoreboard .name")))
END
# (["1. Pocock", "2. Haybittle–Peto After a peek"], ["1. Pocock", "2. No peeking"])
```

### For the owner to decide

Each of these was seen, and none is counted as a bug.

- **A failed save is silent.** With storage full, she locked two more plans and opened a new batch. A reload took both plans away, and took Pocock's false alarms from 2.7% back to the old batch's 2.3%. Should the page say that it couldn't save?
- **A crash can lose the latest plans.** A plan that was locked 20 seconds before Chromium was killed was gone on the next visit. Quitting normally lost nothing.
- **Two tabs that lock at the same instant keep only one of the two plans,** in 10 tries of 10. It took a script to do it.
- **One damaged entry loses the whole table,** with no message, as the ticket allows.
- **Saved text that's well formed is trusted.** With the batch's number edited by hand to 2^56, "Open a new sealed batch" gives "Something went wrong."
- **A typed threshold can't have three decimals,** as published ones do. "2.576" and even "1.960" are refused, with only "This isn't valid." But "2,576" is read as thousands, and becomes 5.00.

### What was tried, and held

- 220 random steps in two tabs (links, locking, removing, editing, sorting, new batches and reloads), against a model of the table and its marks of a peek. All 145 sets of figures, with up to ten looks and floors at their limits, matched test/reference.py. On 54 random boards, no labels overlapped or left the window, and the knob with the focus had its label.
- Double clicks and double taps on Remove and Lock; locking a removed plan again; and the focus after removing a row from the table's last page.
- A frozen tab, a tab brought back by Back, a restarted browser, blocked and cleared storage, and eleven kinds of unreadable saved text.
- A table of 1,000 ten-look plans, which opened in under a second, and the widest figures in windows from 320 to 1,280 pixels.
- Damaged links, Back and Forward, odd typed numbers, an arrow key held for eight seconds, and keys pressed during a drag.
- Scrolling, skipping and stopping the trial, and "Use my threshold" after a victory at a negative z.

No other browser was tried, and no screen reader.

## 2027-01-09, at b602f5c

Three more bugs were found. The review above looked mostly at chapter 4, so this one looked at chapters 1 to 3. The built page was tried in Chromium, with its emulation standing in for a phone.

### Bug 1: after a reload, Undo throws her plan away

1. Press "Pocock", "Add a look" and "Tune to 2.5%". The board has six looks at 2.52.
2. Reload. The plan is still there.
3. Press "Undo".

**The right answer.** Undo is disabled, and the plan stays. README.md and TICKET.md both say that a reload forgets Undo.

**What it did.** Undo was enabled, and put "Five naive peeks" on the board, which isn't the plan before her last change. Her own plan is then lost, unless she had locked it or copied its link: there's no Redo, the address is overwritten, and the browser's history has no entry for it.

```sh
stet eval site/src/app.stet <<'END'
tab = open_tab("/"); tab.click("Pocock"); tab.click("Add a look"); tab.click("Tune to 2.5%"); tab.reload(); kept = tab.address(); tab.click("Undo"); tab.reload(); (kept, tab.address())
END
# ("/?plan=4-252_8-252_16-252_24-252_32-252_40-252", "/?plan=8-196_16-196_24-196_32-196_40-196")
```

### Bug 2: turning a phone, or pressing Forward, runs her trial

- **Turning.** At 390 by 844, run the trial to week 20. Turn the phone to 844 by 390, and scroll *up* by five pixels.
- **Forward.** At 1280 by 800, press "Start your trial", and scroll to week 31. Press Back, scroll down to the trial, and press "Give up on this pill" and "Run another trial". Press Forward.

**The right answer.** The first trial stays in week 20, and the second in week 1. README.md says that only scrolling and "Next week" run a trial, and that a jump doesn't. Scrolling up otherwise runs no week.

**What it did.** The first went to week 25. From week 35 the same steps ended the trial with "Ran all 40 weeks", and from week 36 the turn alone did, with no scrolling. A trial can't go back, so she loses her chance to stop in those weeks. Shrinking a desktop's window from 1280 by 800 to 1024 by 640 cost two weeks in the same way. Forward took the new trial from week 1 to week 31, and in another try to its verdict.

```sh
stet eval site/src/app.stet <<'END'
tab = open_tab("/"); tab.resize(390, 844); for _ in 1..35 { tab.click("Next week") }; wait(1s); before = tab.texts(css(".readout dd"))[0]; tab.resize(844, 390); wait(1s); tab.scroll_by(css(".stage"), 0.0, -5.0); wait(1s); (before, tab.texts(css(".readout dd"))[0])
END
# ("35 of 40", "40 of 40")
```

### Bug 3: dragging a look's knob moves its neighbor instead

At 390 by 844, open `?plan=20-280_22-241_40-241`. Put a finger on the very center of week 20's knob, which is in full view, and drag up by 40 pixels.

**The right answer.** Week 20's threshold rises, since that's the knob that she took hold of, and week 22's stays at 2.41.

**What it did.** Week 20 stayed at 2.80, and week 22 went to 3.58. About 70% of week 20's knob takes hold of week 22. With equal thresholds, the wrong look moved when they were one week apart at a width of 1,280, up to two at 390, and up to three at 320. Undo puts it right.

### For the owner to decide

Each of these was seen, and none is counted as a bug.

- **A reload can lose her place.** She stopped her trial, locked a plan and reloaded in chapter 4. The page came back in chapter 2, about 2,700 pixels above it.
- **A double click on a look's × in the list removes two looks.** Undo covers it. In the table of judged plans, a double click removes only one.
- **With forced colors, as in Windows's high contrast,** chapter 3's meters, its bars of outcomes and its legend's swatches vanish. The figures are still there.

### What was tried, and held

- About 450 random steps in chapter 3 (drags, Escape, clicks on the chart, keys, typing, floors, tuning and Undo), against a model of the plan, and then 291 Undos back to the start. The gauges, the outcomes and the list of looks matched test/reference.py at every step, and all 19 tunings were just enough. Two clicks on a × landed on a toast that covered it, and 13 drags were skipped for bug 3.
- 30 trials that were scrolled, and then stopped, given up or run to the end. The minutes, the p-values, the truth about the pill, her record, her own habit, chapter 2's rates and every red dot on the wall matched the reference. 100 clicks on the wall each picked the right study.
- Tab and Shift+Tab through chapter 1 in eight windows, from 320 by 256 to 1080 by 1800, and double clicks on its buttons.
- A half-typed or refused number followed by Remove, a preset, a drag, Undo or Lock, and typing "2,5" in a German browser.
- The page and its copied link when it's served from a folder, and chapter 3 in dark mode.

No real phone, other browser or screen reader was tried.
