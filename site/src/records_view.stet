// The buttons that open and download records, and what the page has to say about those.
import browser
import icons { Icon }
import locale
import uploads
import ./files { Kind }
import ./shown
import ./unmatched { unmatched_modules }
import ./writing { file_of }

pub view RecordsBar() {
  <section class="records" aria-label="Records">
    <uploads.DropZone id="records-zone" class="bar" on.files={shown.open_files(value)}>
      <uploads.FileButton
        id="open-records"
        class="small"
        accept=".csv,text/csv"
        on.files={shown.open_files(value)}
      >
        <Icon name={icons.folder_open}/>"Open your records"
      </uploads.FileButton>
      <button class="ghost small" on.click={download()}>
        <Icon name={icons.download}/>"Download these records"
      </button>
      if not shown.dataset.is_sample or shown.trouble is :unreadable {
        <button
          class="ghost small"
          on.click={
            shown.return_to_sample()
            Window.focus("open-records")
          }
        >
          <Icon name={icons.undo_2}/>"Back to the sample"
        </button>
      }
      <p class="hint">
        "Choose or drop three CSV files at once: releases, fixes and installations. "
        "They never leave this browser."
      </p>
    </uploads.DropZone>
    if not shown.mistakes.is_empty() { <Mistakes/> }
    if shown.trouble is some(trouble) {
      <p class="note" id="trouble" role="alert">{describe(trouble)}</p>
    }
    <UnmatchedModules/>
  </section>
}

table describe(trouble: shown.Trouble) -> Str {
  :not_kept   => "This browser couldn't keep these records, so they won't survive a reload."
  :unreadable => "The records that this browser kept can't be read. Open your files again."
}

fn download() {
  for kind in Kind.all {
    Files.download(File([file_of(shown.vendor, kind)], "{kind.name}.csv"))
  }
}

view Mistakes() {
  <div class="note refusal" id="mistakes">
    <header>
      <p role="alert">
        <strong>"Those files weren't opened."</strong>
        " They have {shown.mistakes.size.with_noun("mistake", "mistakes")}, "
        "so the page still shows the records that it had."
      </p>
      <button
        class="ghost icon small"
        aria-label="Dismiss the mistakes"
        on.click={
          shown.dismiss_mistakes()
          Window.focus("open-records")
        }
      >
        <Icon name={icons.x}/>
      </button>
    </header>
    <ul tabindex="0" aria-label="Mistakes">
      for i, mistake in shown.mistakes key i row_height 24 {
        <li>
          if mistake.place() is some(place) { <b>"{place}: "</b> }
          {mistake.what}
        </li>
      }
    </ul>
  </div>
}

view UnmatchedModules() {
  live unmatched = unmatched_modules(shown.vendor)

  if not @unmatched.is_empty() {
    <p class="note" id="unmatched" role="status">
      <OnlyIn file="fixes" modules={@unmatched.in_fixes}/>
      <OnlyIn file="installations" modules={@unmatched.in_installations}/>
      "A misspelled module would hide a loss."
    </p>
  }
}

view OnlyIn(file: Str, modules: [Text]) {
  if not modules.is_empty() {
    "Only the {file} file names " <b>{locale.list(modules)}</b> ". "
  }
}
