// Shows who someone is. People may share a name, so a supervisor gets an address with each.
import ../../share/who { Who }
import ../../src/account { Addresses }
import ./direction { Isolated, isolated }

pub view Name(who: Who) { <Isolated text={who.name}/><Address who={who}/> }

// This follows a link or a heading that has the name. `Shell` has waited for the same query, so the
// name is never drawn ahead of its address.
pub view Address(who: Who) {
  live addresses = Server.account.addresses()

  if @addresses is some(known) and known.get(who.id) is some(address) {
    " " <small class="address">"({address})"</small>
  }
}

// A screen's title and heading, with these words on each side of their name.
pub view Heading(who: Who, before: Str = "", after: Str) {
  live addresses = Server.account.addresses()

  <title>"{before}{with_address(who, @addresses, after: after)}"</title>
  <h1>{before}<Isolated text={who.name}/>{after}<Address who={who}/></h1>
}

// The same as plain text, for a title or a table's field.
pub fn with_address(who: Who, addresses: Addresses?, after: Str = "") -> Text {
  text = "{isolated(who.name)}{after}"
  address = addresses?.get(who.id) else return text
  "{text} ({address})"
}
