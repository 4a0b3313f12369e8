// The part of Maps that saves a backup, or opens one.
import browser
import icons { Icon }
import locale
import storage
import uploads
import ./game
import ./preview { PreviewDialog }
import ./rules/backup { Backup, Receipt, Refusal, backup_text }
import ./shelf

const no_receipt: Receipt? = none

// If there's no room for this, the notice would seem to say that the backup itself had failed.
live receipt = storage.slot("backup", no_receipt, area: :unsent, shows_notice: false)

pub view Backups() {
  var opened: Backup? = none
  var refusal: Refusal? = none

  action open(file: File) {
    restart if running

    @refusal = none
    text = await Files.read_text(file) else {
      @refusal = :not_a_backup
      return
    }

    @opened = Backup.read(text) catch why {
      @refusal = why
      return
    }
  }

  <div class="backups">
    <h3>"Backups"</h3>
    <p class="note" role="status">
      if @receipt.value is some(last) {
        gained = last.districts_since(shelf.atlas.journeys)
        "This browser last saved a backup on {locale.date(last.day)}, "
        "and has gained {gained.with_noun("finished district")} since."
      } else {
        "This browser has never saved a backup."
      }
    </p>
    <div class="row">
      <button disabled={shelf.atlas.journeys.is_empty()} on.click={save()}>
        <Icon name={icons.download}/>"Save a backup"
      </button>
      <uploads.FileButton
        accept=".json,application/json"
        multiple={false}
        on.files={for file in value { open(file) }}
      >
        <Icon name={icons.folder_open}/>"Open a backup"
      </uploads.FileButton>
    </div>
    if @refusal is some(why) {
      <p class="alert warning" role="alert">{explanation_of(why)}</p>
    }
    if @opened is some(backup) {
      <PreviewDialog backup={backup} on.close={@opened = none}/>
    }
  </div>
}

table explanation_of(refusal: Refusal) -> Str {
  :not_a_backup  => "That file can't be read as a backup of these maps, so nothing has changed."
  :cut_short     => "That backup is cut short or garbled, so nothing has changed."
  :later_version => "That backup is from a later version of this page, so nothing has changed. Reload, and try it again."
}

pub fn save() {
  today = game.local_day()
  Files.download(File([backup_text(shelf.atlas.journeys)], "endless-pencil-puzzle-{today}.json"))
  @receipt.set(Receipt(today, shelf.atlas.journeys))
}
