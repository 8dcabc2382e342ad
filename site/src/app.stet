import site
import widgets/dialog
import widgets/toasts
import ./store
import ./views/answer_dialog { AnswerDialog }
import ./views/lesson_screen { LessonScreen }

// The page can be served from any folder of any static host.
const config = site.Config { base: "./" }

// No button, now or later, can take an answer away without asking first.
claim before store.withdraw(_) { dialog.confirm returned true }

view Page() {
  <div class="shell">
    <header>
      <span class="brand">
        <span class="logo" lang="chr" aria-hidden="true">"Ꮳ"</span>"Cherokee Lesson Handouts"
      </span>
    </header>
    <main class="flow">
      if store.is_unreadable {
        <p class="alert danger" role="alert">
          "What this browser had saved couldn't be read, so you're seeing the sample. Open a backup if you have one."
        </p>
      }
      if store.is_unsaved {
        <p class="alert danger" role="alert">
          "This browser couldn't save your latest changes. Download a backup before you close the page."
        </p>
      }
      <LessonScreen/>
    </main>
    <AnswerDialog/>
    <dialog.ConfirmDialog/>
    <toasts.ToastList/>
  </div>
}
