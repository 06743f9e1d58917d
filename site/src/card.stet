// A lesson's card: the ways from the runner's door, or the run's result, and what to do next.
import ./lesson { Lesson, Request }
import ./names { name_of }
import ./session
import ./ways { Offer }
import ./wheel { clockwise }

pub view Card(lesson: Lesson) {
  live offers = lesson.offers(session.world.ring)

  <section class="lesson" aria-label="Lesson card">
    <div class="requests">
      <RequestButton request={:hop} label="Hop" is_ready={lesson.can_hop()} class="primary"/>
      <RequestButton request={:again} label="Again" is_ready={not lesson.is_choosing()}/>
      <RequestButton request={:choose} label="Choose"/>
      <RequestButton request={:repair} label="Repair" aria-pressed={lesson.is_repairing}/>
    </div>
    <div class="words" tabindex="0">
      <p class="headline" role="status">{headline(lesson)}</p>
      if not @offers.is_empty() { <Ways offers={@offers}/> }
      if remark(lesson, @offers) is some(remark) { <p class="remark">{remark}</p> }
      if lesson.run is some(run) and run.is_over {
        <p class="result"><strong>{run.trip.score()}</strong> " " {run.trip.path()}</p>
      }
      if lesson.last_trip is some(trip) {
        <p class="last">"Last time: {trip.score()}, {trip.path()}"</p>
      }
    </div>
  </section>
}

// A button that isn't ready keeps the focus, so that Enter can hop from door to door.
view RequestButton(request: Request, label: Str, is_ready: Bool = true, ...button) {
  <button class="small" aria-disabled={not is_ready} on.click={session.teach(request)} ...>
    {label}
  </button>
}

// This isn't an extra/data_table, which would opt out of the page's protection against injected
// markup.
view Ways(offers: List<Offer>) {
  <div class="ways" role="region" aria-label="Ways" tabindex="0">
    <table aria-label="Ways">
      <thead>
        <tr>
          <th scope="col">"Way"</th><th scope="col">"Leads to"</th><th scope="col">"Verdict"</th>
        </tr>
      </thead>
      <tbody>
        for offer in offers key offer.way {
          <tr class.taken={offer.verdict == :taken}>
            <td><span>{offer.way.label}</span></td>
            <td>
              <span>"{name_of(offer.end)} {offer.length}°"</span>
              if offer.fault() is some(fault) {
                " " <em class.ruin={offer.condition == :broken}>{fault}</em>
              }
            </td>
            <td><span>{offer.verdict?.name else ""}</span></td>
          </tr>
        }
      </tbody>
    </table>
  </div>
}

fn headline(lesson: Lesson) -> Text {
  run = lesson.run else return "Touch a burrow to pick the starting door."
  color = run.color else return "At {name_of(run.start)}'s door"
  match run.runner.leg {
    :wait(_) if run.is_over => "Reached the keeper of {color}°"
    :wait(door) => "At {name_of(door)}, {clockwise(door, color)}° to go to reach {color}°"
    :retreat(ruin, _) => "{name_of(ruin)}'s burrow is a ruin, so the runner turns back."
    :hop(_, door) => "Hopping to {name_of(door)}…"
    else => "That keeper has retired, so the runner goes to the heir."
  }
}

fn remark(lesson: Lesson, offers: [Offer]) -> Text? {
  door = try lesson.door()
  color = lesson.color() else return "Now touch the wheel or a nut, to pick a color."
  next = try offers.first_where(offer => offer.way == :next_door)
  if next.verdict != :taken or next.length <= clockwise(door, color) { return none }
  "Next door passes {color}°, but keeps that color."
}
