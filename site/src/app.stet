import site
import widgets/toasts
import ./closing { Closing }
import ./design/chapter as design { DesignChapter }
import ./habit/chapter as habit { HabitChapter }
import ./judging/chapter as judging { JudgingChapter }
import ./opening { Opening }
import ./rules/ledger { Ledger }
import ./rules/seal
import ./trial/stage { TrialChapter }

// The built page works from any folder of a site.
const config = site.Config { base: "./" }

// No handler opens a new sealed batch by any number but one that it has drawn.
claim before Ledger.new(_, number) { seal.draw returned number }
claim before Ledger.redraw(_, number) { seal.draw returned number }

view Page() {
  <Opening/>
  <main>
    <TrialChapter/>
    <HabitChapter/>
    <DesignChapter/>
    <JudgingChapter/>
    <Closing/>
  </main>
  <toasts.ToastList/>
}
