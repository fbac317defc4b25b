import icons { Icon }
import ../review { Status }

pub view Badge(status: Status) {
  <span class="verdict is-{status.name}">
    match status {
      :flagged => <Icon name={icons.flag}/>
      :waiting => <Icon name={icons.circle_dashed}/>
      :unchecked => <Icon name={icons.circle_minus}/>
      :consistent => <Icon name={icons.check}/>
    }
    {status.label}
  </span>
}
