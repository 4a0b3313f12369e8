// The panel beside the map, which is about the district in hand.
import locale

import ./cursor
import ./desk
import ./game
import ./paint/postcard
import ./picture { Picture }
import ./rules/district { District }
import ./rules/land { Grade }
import ./rules/names { name_of }
import ./rules/place { Place, clearing }
import ./shelf
import ./survey
import ./tools
import ./travel

pub view Panel() {
  <aside class="panel" tabindex="-1">
    <Heading/>
    if game.journey.finished.get(game.focus) is some(day) {
      <p class="note" role="status">"Finished on {locale.date(day)}."</p>
      <Choices/>
    } else if desk.district is not none {
      <Solving/>
    } else if survey.districts.get(game.focus) is some(district) {
      <p class="note" role="status">{why_closed(district)}</p>
      <Choices/>
    } else {
      <p class="note" role="status">"Sharpening the pencil…"</p>
    }
    if shelf.is_unreadable {
      <p class="alert warning">
        "What was saved in this browser can't be read, so this is a fresh start."
      </p>
    }
    if shelf.atlas.warns_of(game.seed) {
      <p class="alert warning">"This map's save couldn't be read."</p>
    }
    if game.journey.finished.is_empty() { <Postcard/> } else { <Totals/> }
  </aside>
}

view Heading() {
  <div class="heading">
    <h2>{name_of(game.land, game.focus)}</h2>
    <p>
      <GradeBadge grade={game.land.grade(game.focus)}/>
      <span class="muted">{whereabouts(game.focus)}</span>
    </p>
  </div>
}

fn whereabouts(place: Place) -> Text {
  if place == clearing { "Where it all begins" } else { place.directions() }
}

view GradeBadge(grade: Grade) {
  <span class="grade grade-{grade.name}">{grade.label}</span>
}

view Solving() {
  <tools.Progress/>
  <tools.Tools/>
  <tools.Advice/>
  <p class="reading muted" aria-live="polite">
    {cursor.reading}<span class="sr-only">{cursor.shape_in_words}</span>
  </p>
}

fn why_closed(district: District) -> Text {
  finished_sides = game.journey.finished_sides(district.place)
  if finished_sides.is_empty() {
    return "Not open yet. None of its neighbors is finished, so there's no evidence to begin from."
  }

  sides = district.waits_for(finished_sides).map(side => side.name).join(" or ")
  "Not open yet. The borders so far aren't enough to solve it. Finish the district to its {sides}."
}

view Choices() {
  <nav class="choices" aria-label="Where next?">
    <h3>"Where next?"</h3>
    for place in survey.choices key place {
      <button class="plain" on.click={travel.visit(place)}>
        <b>{name_of(game.land, place)}</b>
        <small>{whereabouts(place)}</small>
        <GradeBadge grade={game.land.grade(place)}/>
      </button>
    }
  </nav>
}

// Shows a newcomer what they're working toward.
view Postcard() {
  <figure class="postcard">
    <Picture
      width={postcard.width * 60}
      height={postcard.height * 60}
      on.draw={postcard.draw(value)}
    />
    <figcaption>
      "Each district that you finish turns into landscape, and its border is your way into the next."
    </figcaption>
  </figure>
}

view Totals() {
  <dl class="totals">
    <div><dt>"Districts"</dt><dd>{game.journey.finished.size.with_commas()}</dd></div>
    <div><dt>"Today"</dt><dd>{game.journey.finished_on(game.today)}</dd></div>
    <div><dt>"Days played"</dt><dd>{game.journey.days_played()}</dd></div>
  </dl>
}
