# Stopping While Ahead

A page about why early looks at a trial have to be planned.
