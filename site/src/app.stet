import widgets/toasts
import ./design/chapter as design { DesignChapter }
import ./habit/chapter { HabitChapter }
import ./judging/chapter as judging { JudgingChapter }
import ./trial/stage { TrialChapter }

view Page() {
  <main>
    <h1>"Stopping While Ahead"</h1>
    <TrialChapter/>
    <HabitChapter/>
    <DesignChapter/>
    <JudgingChapter/>
  </main>
  <toasts.ToastList/>
}
