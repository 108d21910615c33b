import widgets/toasts
import ./design/chapter as design { DesignChapter }
import ./habit/chapter { HabitChapter }
import ./trial/stage { TrialChapter }

view Page() {
  <main>
    <h1>"Stopping While Ahead"</h1>
    <TrialChapter/>
    <HabitChapter/>
    <DesignChapter/>
  </main>
  <toasts.ToastList/>
}
