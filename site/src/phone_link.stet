// A phone number, for the caterer to dial.
import icons { Icon }

// A number is saved as it was typed, so some can't be dialled.
pub view PhoneLink(name: Str, phone: Str) {
  if Href.tel(phone) is some(link) {
    <a class="phone" href={link} aria-label="Call {name} on {phone}">
      <Icon name={icons.phone}/>
      {phone}
    </a>
  } else {
    <span class="phone muted">
      {if phone.is_blank() { "No number" } else { phone }}
    </span>
  }
}
