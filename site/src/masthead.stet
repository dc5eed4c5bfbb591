// The page's title, and the ways to change which study is open.
import browser
import icons { Icon }
import widgets/dialog
import widgets/tabs
import ./chart/lens
import ./desk
import ./panels/own_study { OwnStudyDialog }
import ./shelf { Choice }
import ./studies/sheet { write_study }

pub view Masthead() {
  var is_importing = false

  fn show_own() {
    @is_importing = false
    open(if shelf.own is none { :sample(:man) } else { :own })
  }

  <header class="masthead">
    <h1>"When a Word Changed"</h1>
    <tabs.Tabs
      id="studies"
      aria-label="Studies"
      items={shelf.choices}
      selected={desk.choice}
      on.select={if value != desk.choice { open(value) }}
    >
      view label(choice) {
        match choice {
          :sample(sample) => <i lang="is">"{sample.older} → {sample.newer}"</i>
          :own => <i>"Yours"</i>
        }
      }
    </tabs.Tabs>
    <div class="row">
      <button class="ghost small" on.click={@is_importing = true}>
        <Icon name={icons.file_pen}/>"Use your own"
      </button>
      <button class="ghost small" on.click={download()}>
        <Icon name={icons.download}/>"Download CSV"
      </button>
    </div>
  </header>
  if @is_importing {
    <OwnStudyDialog on.close={@is_importing = false} on.change={show_own()}/>
  }
  <dialog.ConfirmDialog/>
}

fn open(choice: Choice) {
  desk.open(choice)
  lens.show_all()
}

// The experiments are left out, so that no forgery ends up in a file.
fn download() {
  Files.download(File([write_study(desk.study)], "{desk.study.older}-{desk.study.newer}.csv"))
}
