# Reviews

## 2027-01-09, at cba67d2

One bug was found. The built page was tried in Chromium, with mouse, touch and key events.

### Bug: after one failed save, a tab erases the plans that other tabs save

Start with nothing saved.

1. In tab A, lock "Pocock".
2. Fill the browser's storage, lock "No peeking" in A, and free the storage again.
3. Open tab B, and lock "Haybittle–Peto". Reload B. It has Pocock and Haybittle–Peto, so that was saved.
4. Go back to A, and press "Open a new sealed batch". Reload B.

**The right answer.** Haybittle–Peto is still in the table, since it was saved and nobody removed it. TICKET.md and README.md say that the browser keeps the judged plans, and that its tabs share one table. README.md lets a failed save lose only what wasn't saved, and lets one tab overwrite another only within a few milliseconds.

**What it did.** A never showed Haybittle–Peto, even three seconds after coming to the front. After step 4, both tabs have only Pocock and No peeking. Haybittle–Peto is gone for good, with no warning. Locking or removing a plan in step 4 does the same, and a plan that B had removed comes back. If the storage is never full, nothing is lost.

```sh
stet eval site/src/app.stet <<'END'
lock = "Lock this plan and judge it"; a = open_tab("/"); a.click("Pocock"); a.click(lock); a.set_storage_full(true); a.click("No peeking"); a.click(lock); a.set_storage_full(false); b = open_tab("/"); b.click("Haybittle–Peto"); b.click(lock); b.reload(); first = b.texts(css(".scoreboard .name")); a.click("Open a new sealed batch"); b.reload(); (first, b.texts(css(".scoreboard .name")))
END
# (["1. Pocock", "2. Haybittle–Peto After a peek"], ["1. Pocock", "2. No peeking"])
```

### For the owner to decide

Each of these was seen, and none is counted as a bug.

- **A failed save is silent.** With storage full, she locked two more plans and opened a new batch. A reload took both plans away, and took Pocock's false alarms from 2.7% back to the old batch's 2.3%. Should the page say that it couldn't save?
- **A crash can lose the latest plans.** A plan that was locked 20 seconds before Chromium was killed was gone on the next visit. Quitting normally lost nothing.
- **Two tabs that lock at the same instant keep only one of the two plans,** in 10 tries of 10. It took a script to do it.
- **One damaged entry loses the whole table,** with no message, as the ticket allows.
- **Saved text that's well formed is trusted.** With the batch's number edited by hand to 2^56, "Open a new sealed batch" gives "Something went wrong."
- **A typed threshold can't have three decimals,** as published ones do. "2.576" and even "1.960" are refused, with only "This isn't valid." But "2,576" is read as thousands, and becomes 5.00.

### What was tried, and held

- 220 random steps in two tabs (links, locking, removing, editing, sorting, new batches and reloads), against a model of the table and its marks of a peek. All 145 sets of figures, with up to ten looks and floors at their limits, matched test/reference.py. On 54 random boards, no labels overlapped or left the window, and the knob with the focus had its label.
- Double clicks and double taps on Remove and Lock; locking a removed plan again; and the focus after removing a row from the table's last page.
- A frozen tab, a tab brought back by Back, a restarted browser, blocked and cleared storage, and eleven kinds of unreadable saved text.
- A table of 1,000 ten-look plans, which opened in under a second, and the widest figures in windows from 320 to 1,280 pixels.
- Damaged links, Back and Forward, odd typed numbers, an arrow key held for eight seconds, and keys pressed during a drag.
- Scrolling, skipping and stopping the trial, and "Use my threshold" after a victory at a negative z.

No other browser was tried, and no screen reader.
