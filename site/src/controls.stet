// The buttons and keys. A deed's own does it somewhere by chance, and the arrows choose a place.
import icons { Icon }
import shading { Vec2, vec2 }
import widgets/shortcuts { Command }
import ./chimes
import ./clock { Pace }
import ./deeds { Deed }
import ./guide
import ./pointing
import ./session

pub type Order = deed(Deed) | point(Vec2) | lesson | hop | pause | help

// Whether its key goes on acting while it's held. Any other acts once for each press.
pub fn Order.repeats(self) -> Bool { self is :deed(:scatter) | :point(_) }

pub const commands: List<Command<Order>> = [
  Command { id: :deed(:dig), label: "Dig a burrow", keys: "d" },
  Command { id: :deed(:retire), label: "Retire a burrow", keys: "r" },
  Command { id: :deed(:bring_back), label: "Bring back whoever retired last", keys: "b" },
  Command { id: :deed(:scatter), label: "Scatter nuts", keys: "n" },
  Command { id: :deed(:search), label: "Search for a nut", keys: "s" },
  Command { id: :point(vec2(-1, 0)), label: "Point left", keys: "left" },
  Command { id: :point(vec2(1, 0)), label: "Point right", keys: "right" },
  Command { id: :point(vec2(0, -1)), label: "Point up", keys: "up" },
  Command { id: :point(vec2(0, 1)), label: "Point down", keys: "down" },
  Command { id: :lesson, label: "Open or close the lesson", keys: "l" },
  Command { id: :hop, label: "Hop, in a lesson", keys: "h" },
  Command { id: :pause, label: "Pause or play", keys: "p" },
  Command { id: :help, label: "How it works", keys: "?" },
]

pub fn obey(order: Order) {
  match order {
    :deed(deed) => session.perform(deed)
    :point(direction) => {
      // The canvas takes the focus, so that Enter doesn't press a button.
      pointing.move_cursor(direction)
      Window.focus("clearing")
    }
    :lesson => session.toggle_lesson()
    :hop => session.teach(:hop)
    :pause => clock.set_pace(if clock.pace == :paused { :normal } else { :paused })
    :help => guide.open()
  }
}

pub view Controls() {
  <nav aria-label="Controls">
    <div class="deeds" class.choosing={session.world.is_choosing()}>
      <DeedButton deed={:dig} label="Dig" tip="or touch the wheel">
        <Icon name={icons.shovel}/>
      </DeedButton>
      <DeedButton deed={:retire} label="Retire" tip="or touch a burrow">
        <Icon name={icons.moon}/>
      </DeedButton>
      <DeedButton deed={:scatter} label="Scatter" tip="or touch the grass">
        <Icon name={icons.nut}/>
      </DeedButton>
      <DeedButton deed={:search} label="Search" tip="or touch a nut">
        <Icon name={icons.search}/>
      </DeedButton>
      <button class="deed undo" on.click={obey(:deed(:bring_back))}>
        <Icon name={icons.undo_2}/>
        "Bring back"
      </button>
    </div>
    <div class="row">
      <div class="segmented" role="group" aria-label="Pace">
        <PaceButton pace={:paused}><Icon name={icons.pause}/></PaceButton>
        <PaceButton pace={:slow}><Icon name={icons.snail}/></PaceButton>
        <PaceButton pace={:normal}><Icon name={icons.play}/></PaceButton>
        <PaceButton pace={:fast}><Icon name={icons.rabbit}/></PaceButton>
      </div>
      <button
        class="icon ghost small"
        aria-label="Chimes"
        data-tip="Chimes"
        aria-pressed={chimes.is_on}
        on.click={chimes.toggle()}
      >
        <Icon name={if chimes.is_on { icons.volume_2 } else { icons.volume_x }}/>
      </button>
      <button
        class="icon ghost small"
        aria-label="How it works"
        data-tip="How it works"
        on.click={obey(:help)}
      >
        <Icon name={icons.info}/>
      </button>
    </div>
    <label data-tip="Nuts fall, searches set out and keepers come and go by themselves">
      <input
        type="checkbox"
        role="switch"
        checked={session.has_whims}
        on.change={session.allow_whims(checked)}
      />
      "Life goes on"
    </label>
  </nav>
}

view DeedButton(deed: Deed, label: Str, tip: Str, children: view()) {
  <button class="deed" aria-label={label} data-deed={deed.name} on.click={obey(:deed(deed))}>
    children()
    <span>{label} <small>{tip}</small></span>
  </button>
}

view PaceButton(pace: Pace, children: view()) {
  <button
    class="icon small"
    aria-label={pace.label}
    data-tip={pace.label}
    aria-pressed={clock.pace == pace}
    on.click={clock.set_pace(pace)}
  >
    children()
  </button>
}
