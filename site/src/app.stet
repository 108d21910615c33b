import site
import widgets/toasts
import ./closing { Closing }
import ./design/chapter as design { DesignChapter }
import ./habit/chapter as habit { HabitChapter }
import ./judging/chapter as judging { JudgingChapter }
import ./opening { Opening }
import ./rules/ledger { Ledger }
import ./rules/seal
import ./trial/stage { TrialChapter }

// The built page works from any folder of a site.
const config = site.Config { base: "./" }

// No handler opens a sealed batch by any number but one that it has reserved, and nothing
// else writes over the record of those numbers.
claim before Ledger.new(_, number) { seal.reserve returned number }
claim before Ledger.redraw(_, number) { seal.reserve returned number }
claim never uses Storage.set except [seal.reserve]

view Page() {
  <Opening/>
  <main>
    <TrialChapter/>
    <HabitChapter/>
    <DesignChapter/>
    <JudgingChapter/>
    <Closing/>
  </main>
  <toasts.ToastList/>
}
