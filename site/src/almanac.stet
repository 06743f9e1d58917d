// The panel of figures and news.
import ./colors
import ./session

pub view Almanac() {
  live ring = session.world.ring

  <aside class="almanac" aria-label="Almanac">
    <dl>
      <div><dt>"Burrows"</dt><dd>{@ring.burrows.size}</dd></div>
      <div><dt>"Nuts kept"</dt><dd>{@ring.nuts.size}</dd></div>
      <div><dt>"Planted"</dt><dd>{@ring.planted}</dd></div>
      <div><dt>"To repair"</dt><dd>{session.world.threads.needing_repair().size}</dd></div>
    </dl>
    <ol>
      for entry in session.world.journal.entries {
        <li style.border-color="oklch(0.78 0.16 {entry.news.hue() + colors.oklab_turn})">
          <strong>{entry.news.headline()}</strong>
          <small>{entry.news.detail()}</small>
        </li>
      }
    </ol>
  </aside>
}
