import icons { Icon }
import router
import site
import widgets/dialog
import widgets/toasts
import ./rules/notebook { Notebook }
import ./store
import ./views/answer_dialog { AnswerDialog, ClashDialog }
import ./views/backup_screen { BackupScreen }
import ./views/chart_screen { ChartScreen }
import ./views/lesson_screen { LessonScreen }
import ./views/storage_warnings { StorageWarnings }
import ./views/words_screen { WordsScreen }
import ./views/writers_screen { WritersScreen }

// The page can be served from any folder of any static host.
const config = site.Config { base: "./" }

// No button, now or later, can take an answer away without asking first.
claim before store.withdraw(_) { dialog.confirm returned true }
claim before store.replace_all(_, _) { dialog.confirm returned true }
claim before store.erase_unread(_) { dialog.confirm returned true }
claim never uses Notebook.withdraw except [store.withdraw]
claim never uses Notebook.restore except [store.replace_all]

// Nothing goes around the store's calls, which file her answers again after each change.
claim never uses Notebook.approve except [store.approve]
claim never uses Notebook.join except [store.join]

// A backup may take only answers that were found missing from it, and were counted in a warning.
claim before store.replace_all(backup, warned_of) {
  any Notebook.answers_not_in(_, compared) returned lost {
    identical(compared, backup)
      and lost == warned_of
      and backup_screen.warning(lost_count: warned_of.size) called
  }
}

table Screen | title: Str {
  lesson     | "Lesson"
  words      | "Word list"
  writers    | "Writers"
  chart      | "Chart"
  backup     | "Backup"
}

live screen = Screen.from_name(router.query("view") else "") else :lesson

view Page() {
  <div class="shell">
    <header class="screen-only">
      <a class="brand" href="?view=lesson">
        <span class="logo" lang="chr" aria-hidden="true">"Ꮳ"</span>"Cherokee Lesson Handouts"
      </a>
      <nav>
        for it in Screen.all {
          <a href="?view={it.name}" aria-current={if it == @screen { "page" }}>
            <ScreenIcon screen={it}/>{it.title}
          </a>
        }
      </nav>
    </header>
    <main class="flow">
      <StorageWarnings/>
      match @screen {
        :lesson => <LessonScreen/>
        :words => <WordsScreen/>
        :writers => <WritersScreen/>
        :chart => <ChartScreen/>
        :backup => <BackupScreen/>
      }
    </main>
    <AnswerDialog/>
    <ClashDialog/>
    <dialog.ConfirmDialog/>
    <toasts.ToastList/>
  </div>
}

view ScreenIcon(screen: Screen) {
  match screen {
    :lesson => <Icon name={icons.notebook_pen}/>
    :words => <Icon name={icons.book_check}/>
    :writers => <Icon name={icons.users}/>
    :chart => <Icon name={icons.grid_3x3}/>
    :backup => <Icon name={icons.archive}/>
  }
}
