stet 56 sha384:658c0ceddce032c2ec93ad0d6c2df790ca35b82e3f3ce2910de0543e517042ed50e513aa28f6096ac7d51be6bb79e9c1

// The sites that the page may load from or send to. It checks each address against this as it runs (stet doc NEEDS, Pages).
limits site
  may connect to self
  // Studies come only in batches, and the only batches are the practice one and the ledger's.
  only site/src/rules/batch may use site/src/rules/study.Study.simulate
  only site/src/practice, site/src/rules/ledger may use site/src/rules/batch.Batch.new
  // A batch that has been seen is reopened only from what this browser saved, and never by a link.
  only site/src/judging/bench may use site/src/rules/ledger.SavedLedger.reopen
  // A plan's verdict comes only from the ledger, which knows when the plan was locked.
  only site/src/rules/ledger, site/src/habit/chapter may use site/src/rules/goals.Promise.given

ui site/
