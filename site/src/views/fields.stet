// Fields that hand on only what makes sense. For anything else they say why, and show the old
// value.
import icons { Icon }
import unicode
import widgets/toasts
import ../rules/clock

pub fn refuse(reason: Str) { toasts.show(reason, kind: :warning) }

pub view NameField(name: Str, on.rename: Text, ...input) {
  fn finish(typed: Str) {
    trimmed = unicode.trim(typed)
    if trimmed.is_empty() { refuse("That can't be left blank.") } else { on.rename(trimmed) }
  }

  <input maxlength="60" autocomplete="off" value={name} on.change={finish(value)} .../>
}

// Reads minutes and seconds, from `least` seconds up to an hour.
pub fn read_time(typed: Str, least: Int) -> Int? {
  if clock.read(typed) is some(seconds) and least <= seconds <= 3600 { return seconds }
  refuse("Type minutes and seconds, such as 3:20, from {clock.write(least)} to 60:00.")
  none
}

pub view TimeField(seconds: Int, least: Int, on.retime: Int, ...input) {
  <input
    class="time"
    inputmode="decimal"
    autocomplete="off"
    value={clock.write(seconds)}
    on.change={if read_time(value, least) is some(time) { on.retime(time) }}
    ...
  />
}

pub view RemoveButton(name: Str, on.remove) {
  <button type="button" class="ghost icon small" aria-label="Remove {name}" on.click={on.remove()}>
    <Icon name={icons.trash_2}/>
  </button>
}
