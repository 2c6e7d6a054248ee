import browser
import icons { Icon }
import widgets/toasts
import ../rules/exports
import ../state

pub view CopyButton(text: Str, is_disabled: Bool = false, children: view()) {
  <button class="small" disabled={is_disabled} on.click={copy_text(text)}>
    <Icon name={icons.copy_icon}/>children()
  </button>
}

action copy_text(text: Text) {
  skip if running

  if await Clipboard.write(text) {
    toasts.show("Copied.", kind: :success)
  } else {
    toasts.show("This browser wouldn't copy it.", kind: :error)
  }
}

pub view DownloadButton() {
  <button on.click={download_rows()}><Icon name={icons.download}/>"Download every row"</button>
}

fn download_rows() {
  text = exports.rows_file(state.comparison, state.setup, state.names, state.sheet)
  Files.download(File([text], "rows.csv"))
}
