import site
import ./store
import ./views/lesson_screen { LessonScreen }

// The page can be served from any folder of any static host.
const config = site.Config { base: "./" }

view Page() {
  <div class="shell">
    <header>
      <span class="brand">
        <span class="logo" lang="chr" aria-hidden="true">"Ꮳ"</span>"Cherokee Lesson Handouts"
      </span>
    </header>
    <main class="flow">
      if store.is_unreadable {
        <p class="alert danger" role="alert">
          "What this browser had saved couldn't be read, so you're seeing the sample. Open a backup if you have one."
        </p>
      }
      <LessonScreen/>
    </main>
  </div>
}
