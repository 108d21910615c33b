import site
import widgets/toasts
import ./closing { Closing }
import ./design/chapter as design { DesignChapter }
import ./habit/chapter as habit { HabitChapter }
import ./judging/chapter as judging { JudgingChapter }
import ./opening { Opening }
import ./trial/stage { TrialChapter }

// The built page works from any folder of a site.
const config = site.Config { base: "./" }

view Page() {
  <Opening/>
  <main>
    <TrialChapter/>
    <HabitChapter/>
    <DesignChapter/>
    <JudgingChapter/>
    <Closing/>
  </main>
  <toasts.ToastList/>
}
