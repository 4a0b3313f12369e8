// The part of Maps that saves a backup.
import browser
import icons { Icon }
import locale
import storage
import ./game
import ./rules/backup { Receipt, backup_text }
import ./shelf

const no_receipt: Receipt? = none

// If there's no room for this, the notice would seem to say that the backup itself had failed.
live receipt = storage.slot("backup", no_receipt, area: :unsent, shows_notice: false)

pub view Backups() {
  <div class="backups">
    <h3>"Backups"</h3>
    <p class="note" role="status">
      if @receipt.value is some(last) {
        gained = last.districts_since(shelf.atlas.journeys)
        "This browser last saved a backup on {locale.date(last.day)}, "
        "and has gained {gained.with_noun("finished district")} since."
      } else {
        "This browser has never saved a backup."
      }
    </p>
    <div class="row">
      <button disabled={shelf.atlas.journeys.is_empty()} on.click={save()}>
        <Icon name={icons.download}/>"Save a backup"
      </button>
    </div>
  </div>
}

pub fn save() {
  today = game.local_day()
  Files.download(File([backup_text(shelf.atlas.journeys)], "endless-pencil-puzzle-{today}.json"))
  @receipt.set(Receipt(today, shelf.atlas.journeys))
}
