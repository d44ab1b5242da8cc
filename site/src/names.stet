// Shows who someone is. People may share a name, so a supervisor gets an address with each.
import ../../share/who { Who }
import ../../src/account { Addresses }

pub view Name(who: Who) { <bdi>{who.name}</bdi><Address who={who}/> }

// This follows a link or a heading that has the name. `Shell` has waited for the same query, so the
// name is never drawn ahead of its address.
pub view Address(who: Who) {
  live addresses = Server.account.addresses()

  if @addresses is some(known) and known.get(who.id) is some(address) {
    " " <small class="address">"({address})"</small>
  }
}

// A screen's title and heading, where `text` has their name in it.
pub view Heading(who: Who, text: Str) {
  live addresses = Server.account.addresses()

  <title>{with_address(text, who, @addresses)}</title>
  <h1><bdi>{text}</bdi><Address who={who}/></h1>
}

// The same as plain text, for a title or a table's field.
pub fn with_address(text: Str, who: Who, addresses: Addresses?) -> Text {
  address = addresses?.get(who.id) else return text
  "{text} ({address})"
}
