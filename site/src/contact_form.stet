// A person's name and phone number.
import editing { Draft }
import icons { Icon }
import widgets/toasts
import ../../src/contacts { Contact }
import ./layout { Field }

// With no id, this edits the user's own.
pub view ContactForm(id: Text?, contact: Contact, may_rename: Bool) {
  var draft = Draft.of(contact)

  <form
    class="card"
    edits={edit @draft}
    key={id else ""}
    on.submit={
      await Server.contacts.update(id, form)
      toasts.show("Saved.", kind: :success)
    }
  >
    <Field label="Name" value={edit @draft.name} readonly={not may_rename} required/>
    <div>
      <label>
        "Phone"
        <input aria-label="Phone" type="tel" value={edit @draft.phone}/>
        <small>"Other servers never see this."</small>
      </label>
    </div>
    <div class="row">
      <button class="primary">"Save"</button>
      if id is not none and Href.tel(contact.phone) is some(link) {
        <a class="button" href={link}><Icon name={icons.phone}/>"Call"</a>
      }
    </div>
  </form>
}
