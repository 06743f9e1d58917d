// The panel of figures and news. A lesson's card takes the place of the news.
import icons { Icon }
import ./card { Card }
import ./colors
import ./layout
import ./session
import ./window_size

pub view Almanac() {
  live ring = session.world.ring
  live has_lesson = session.world.lesson is not none

  <aside
    class="almanac"
    class.teaching={@has_lesson}
    aria-label="Almanac"
    style.--headroom="{layout.headroom(window_size.pixels)}px"
  >
    <dl>
      <div><dt>"Burrows"</dt><dd>{@ring.burrows.size}</dd></div>
      <div><dt>"Nuts kept"</dt><dd>{@ring.nuts.size}</dd></div>
      <div><dt>"Planted"</dt><dd>{@ring.planted}</dd></div>
      <div><dt>"To repair"</dt><dd>{session.world.threads.needing_repair().size}</dd></div>
    </dl>
    <button class="small" aria-pressed={@has_lesson} on.click={session.toggle_lesson()}>
      <Icon name={icons.graduation_cap}/>
      "Lesson"
    </button>
    if session.world.lesson is some(lesson) { <Card lesson={lesson}/> } else { <News/> }
  </aside>
}

view News() {
  <ol>
    for entry in session.world.journal.entries {
      <li style.border-color="oklch(0.78 0.16 {entry.news.hue() + colors.oklab_turn})">
        <strong>{entry.news.headline()}</strong>
        <small>{entry.news.detail()}</small>
      </li>
    }
  </ol>
}
