// The dialog for sharing this map, backing them all up, going back to another, or starting one.
import browser
import icons { Icon }
import widgets/toasts
import ./backups { Backups }
import ./dialogs { Dialog }
import ./game
import ./paint/poster
import ./rules/seed { forgiving_seed_from, opens_when_typed }

pub view MapsDialog(on.close) {
  var typed = ""
  live typed_seed = forgiving_seed_from(@typed)

  // The link follows the seed, since Back can change the map while this is open.
  var page_address = "{window.location.origin}{window.location.pathname}"
  live link = "{@page_address}{game.address_of(game.seed)}"
  var is_copy_refused = false

  fn copy_link() {
    if await Clipboard.write(@link) {
      toasts.show("The link is copied.", kind: :success)
    } else {
      @is_copy_refused = true
    }
  }

  fn open(seed: Str) {
    game.open_map(seed)
    on.close()
  }

  <Dialog class="maps" title="Maps" on.close={on.close()}>
    <p>
      "This map grows from the seed " <b class="seed">{game.seed}</b>
      if opens_when_typed(game.seed) {
        ". Anyone with the same seed"
      } else {
        ". Typing that seed wouldn't open it, so share it by its link. Anyone with the link"
      }
      " gets the same cells and clues, whichever way they go."
    </p>
    <div class="row">
      <button on.click={await copy_link()}><Icon name={icons.link}/>"Copy a link"</button>
      <button disabled={game.journey.finished.is_empty()} on.click={await save_picture()}>
        <Icon name={icons.image_down}/>"Save a picture"
      </button>
    </div>
    if @is_copy_refused {
      <div role="alert">
        <p class="note">"This browser wouldn't copy the link, so copy it from here:"</p>
        <p class="address" on.mount={select(element)}>{@link}</p>
      </div>
    }
    <Backups/>
    <form on.submit={if @typed_seed is some(seed) { open(seed) }}>
      <h3>"Start another"</h3>
      <div class="row">
        <input aria-label="Seed" placeholder="Any words at all" value={edit @typed}/>
        <button class="primary" disabled={@typed_seed is none}>"Open"</button>
        // It's there even when it's empty, so that a screen reader hears it fill.
        <div class="opens muted" role="status">
          if @typed_seed is some(seed) and seed != @typed { "Opens {seed}" }
        </div>
        <button type="button" on.click={open(game.random_seed())}>"Surprise me"</button>
      </div>
    </form>
    if not game.other_maps.is_empty() {
      <div class="choices">
        <h3>"Go back to one"</h3>
        for (seed, count) in game.other_maps key seed {
          <button class="plain" on.click={open(seed)}>
            <b class="seed">{seed}</b>
            <small>{count.with_noun("district")}</small>
          </button>
        }
      </div>
    }
  </Dialog>
}

// It's brought into sight and selected, so that the keys can copy it at once.
fn select(link: HTMLElement) {
  link.scroll_into_view(block: :nearest)
  if document.get_selection() is some(selection) { selection.select_all_children(link) }
}

fn save_picture() {
  if await poster.png_of(copy game.journey) is some(picture) {
    Files.download(File([picture], "endless-pencil-puzzle.png"))
  } else {
    toasts.show("This browser couldn't make the picture.", kind: :error)
  }
}
