// The workings of storage, in which the browser keeps one table of judged plans for all its tabs.
import browser
import storage
import ../rules/ledger { SavedLedger }

const storage_key = "judged-plans"

// `on.save` runs once `table` has taken in a save. It may also run for this tab's own.
pub helper shelf(on.save) {
  // A slot whose save has failed stops hearing other tabs. So one slot does the saving, and
  // another, which never saves, always has what the browser holds.
  live writer = storage.slot<SavedLedger?>(storage_key, none, shows_notice: false)
  live reader = storage.slot<SavedLedger?>(storage_key, none, on.outside_change: on.save())

  // What the browser holds, whichever tab saved it.
  pub live table: SavedLedger? = @reader.value

  // Takes in any save that this tab wasn't told of.
  pub fn catch_up() { @reader.read_again() }

  // If the browser won't save, `table` stays as it was.
  pub fn save(changed: SavedLedger?) {
    @writer.set(changed)

    // The reader would only hear of this later, and until then the save would seem to have failed.
    @reader.read_again()
  }

  // The reader reports only a table that has changed. Saves can also leave it as it was, as when
  // another tab locks a plan and removes it while this one is asleep.
  task hear_saves_that_cancel_out {
    window.on_storage(event => {
      if event.key == storage_key {
        catch_up()
        on.save()
      }
    })

    await sleep(forever)
  }
}
