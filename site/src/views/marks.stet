// The small marks that stand for a microphone and a role, which look the same all over the page.
import icons { Icon }
import ../rules/show { Mic, Role }

// style.css has this many colors of tape, as the classes tape-0 and so on.
const tape_colors = 12

pub fn tape_of(mic: Mic) -> Int { (mic - 1) % tape_colors }

pub view MicTag(mic: Mic) {
  <span class="mic-tag tape-{tape_of(mic)}">"Mic {mic}"</span>
}

pub view RoleIcon(role: Role) {
  match role {
    :sings => <Icon name={icons.music}/>
    :speaks => <Icon name={icons.message_circle}/>
    :dances => <Icon name={icons.footprints}/>
  }
}
