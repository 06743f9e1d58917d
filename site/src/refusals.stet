// Why a deed can't be done. A refusal changes nothing, and the page gives its reason.
import ./names { name_of }
import ./wheel { Hue }

pub type Refusal =
  | crowded
  | last_burrow
  | nobody_retired
  | crowded_out(Hue)
  | full
  | bare
  | all_sought
  | already_sought
  | changing_hands

pub fn Refusal.reason(self) -> Text {
  match self {
    :crowded => "There's no room to dig"
    :last_burrow => "The last keeper has to stay"
    :nobody_retired => "There's nobody to bring back"
    :crowded_out(burrow) => "There's no room to bring {name_of(burrow)} back"
    :full => "The ring can't hold any more nuts"
    :bare => "There's no nut in any hoard to search for"
    :all_sought => "Every hoarded nut is already being sought"
    :already_sought => "This nut is already being sought"
    :changing_hands => "This nut is changing hands"
  }
}
